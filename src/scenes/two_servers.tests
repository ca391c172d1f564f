// Sends each pair of writes to two servers at once, and expects what one after the other would do.
import keys
import tasks
import server/scenarios { set_peer }
import ./helpers { with_server }
import ./lessons { Lesson }
import ./writes { Write, on_spare, open_for_writes, studio_writes }

with scenarios
with Keys, keys.KeyChecks = helpers.fake_keys()

// A write, which may be to the spare exercise and not to the linked one.
data Step { write: Write, is_on_spare: Bool = false }

const steps = studio_writes.map(write => Step { write })
  + [Write.revise, :link].map(write => Step { write, is_on_spare: true })

fn Step.send(self, lesson: Lesson) -> Int {
  @write.send(if @is_on_spare { on_spare(lesson) } else { lesson }).status()
}

// What the student sees, apart from the ids of exercises, which differ between lessons.
fn Lesson.view(self) -> List<Text> {
  bodies = ["kit", "substitutes", "arrangements/{@played}"].map(
    part => @student.client.get("{@student.path()}/{part}").body
  )
  copies = [@exercise_id, on_spare(self).exercise_id].map(id => {
    if @student.copy_of(id).status() == 404 { "unlinked" } else { @student.plays(id) }
  })

  best = if copies[0] == "unlinked" { "none" } else { @student.best(@exercise_id) }
  routines = @student.client.get("{@student.path()}/routines").int_at("items.size")
  bodies + copies + @student.records() + [best, "{routines} routines"] + @student.routine_speeds()
}

test "two writes at once do what they would one after the other" {
  set_time_limit(10m)
  (first, second) = (each(steps), each(steps))
  with_server(() => {
    (forward, backward, together) = (open_for_writes(), open_for_writes(), open_for_writes())
    in_order: List<Int> = [first.send(forward), second.send(forward)]
    in_reverse = [second.send(backward), first.send(backward)].reversed()

    helpers.start_second_server()
    set_peer("sql", :slow(100ms))  // So the two go step by step together.
    statuses = tasks.map_index(2, i => {
      if i == 0 { first.send(together) } else { second.send(together.at_second_server()) }
    })

    set_peer("sql", :ok)
    expect [(in_order, forward.view()), (in_reverse, backward.view())].has(
      (statuses, together.view())
    )
  })
}
