// Sends each pair of writes to two servers at once, and expects what one after the other would do.
import keys
import tasks
import server/scenarios { set_peer }
import ./helpers {
  Person, add_exercise, add_routine, add_student, add_teacher, groove, link, may, revise, set_list,
  unlink, with_server,
}

with scenarios
with Keys, keys.KeyChecks = helpers.fake_keys()

// The kit has no cowbell, so a standing list for one changes every copy of this.
const exercise = groove.replace(`true}]]`, `true}],[{"limb":"right_hand","instrument":"cowbell"}]]`)

// The student has a copy of `linked`, with a record on it, and none of `other`.
data Lesson { teacher: Person, student: Person, linked: Int, other: Int, played: Text }

fn Lesson.open() -> Lesson {
  teacher = add_teacher("tess")
  (student, linked, other) =
    (add_student("sam", teacher), add_exercise(teacher, exercise), add_exercise(teacher, exercise))
  _ = link(teacher, student, linked)
  played = student.arrangement_of(linked)
  _ = student.record(linked, played, 100)
  Lesson { teacher, student, linked, other, played }
}

fn Lesson.at_second_server(self) -> Lesson {
  Lesson { ..self, teacher: @teacher.at_second_server(), student: @student.at_second_server() }
}

type Write =
  | revise_linked
  | revise_other
  | link_other
  | unlink
  | add_routine
  | set_list
  | replace_snare
  | remove_hi_hat
  | record
  | delete_record

fn Lesson.send(self, write: Write) -> Int {
  revised = exercise.replace("kick", "hi_hat_pedal")
  reply = match write {
    :revise_linked => revise(@teacher, @linked, revised)
    :revise_other => revise(@teacher, @other, revised)
    :link_other => link(@teacher, @student, @other)
    :unlink => unlink(@teacher, @student, @linked)
    :add_routine => add_routine(@teacher, @student, [@linked])
    :set_list => set_list(@teacher, @student, [
      may("snare", "pad", :left_foot),
      may("hi_hat", "ride"),
      may("cowbell", "crash"),
    ])
    :replace_snare => @student.replace_piece("snare", "pad")
    :remove_hi_hat => @student.remove_piece("hi_hat")
    :record => @student.record(@linked, @played, 120)
    :delete_record => @student.client.delete("{@student.path()}/records/1")
  }

  reply.status()
}

// What the student sees, apart from the ids of exercises, which differ between lessons.
fn Lesson.view(self) -> List<Text> {
  bodies = ["kit", "substitutes", "arrangements/{@played}"].map(
    part => @student.client.get("{@student.path()}/{part}").body
  )
  copies = [@linked, @other].map(id => {
    if @student.copy_of(id).status() == 404 { "unlinked" } else { @student.plays(id) }
  })

  best = if copies[0] == "unlinked" { "none" } else { @student.best(@linked) }
  routines = @student.client.get("{@student.path()}/routines").int_at("items.size")
  bodies + copies + @student.records() + [best, "{routines} routines"] + @student.routine_speeds()
}

test "two writes at once do what they would one after the other" {
  set_time_limit(10m)
  (first, second) = (each(Write.all), each(Write.all))
  with_server(() => {
    (forward, backward, together) = (Lesson.open(), Lesson.open(), Lesson.open())
    in_order: List<Int> = [forward.send(first), forward.send(second)]
    in_reverse = [backward.send(second), backward.send(first)].reversed()

    helpers.start_second_server()
    set_peer("sql", :slow(100ms))  // So the two go step by step together.
    statuses = tasks.map_index(2, i => {
      if i == 0 { together.send(first) } else { together.at_second_server().send(second) }
    })

    set_peer("sql", :ok)
    expect [(in_order, forward.view()), (in_reverse, backward.view())].has(
      (statuses, together.view())
    )
  })
}
