// Runs generated histories on the server and on a model that stores no copies. The model calls the
// arranger, which has tests of its own, so this checks that what's stored is never out of date.
import json
import keys
import server/scenarios { kill, start }
import /src/arrangement
import /src/kit { Kit }
import /src/placement { Stroke }
import /src/score { Score }
import ./helpers {
  Person, add_exercise, add_routine, add_student, add_teacher, groove, link, with_server,
}

with scenarios
with Keys, keys.KeyChecks = helpers.fake_keys()

type Who = sam | sue
type Drum = kick | snare | hi_hat | pad

type Action =
  | add(Who, Drum)
  | remove(Who, Drum)
  | replace(Who, Drum, Drum)
  | toggle_link(Who)
  | record(Who)
  | revise
  | crash

// What's played on each beat.
type Playing = List<Set<Stroke>>

data Model { kit: Kit = Kit.full(), is_linked: Bool = true, records: List<Playing> = [] }

fn Model.playing(self, exercise: Str) -> Playing? {
  score = json.parse(exercise).at("score").decode<Score>()
  if @is_linked and arrangement.arrange(score, @kit) is :playable(beats) {
    return beats.map(beat => Set.of(beat.notes.map(note => note.played)))
  }

  none
}

fn Model.change_kit(edit self, status: Int, change: fn(Kit) -> Kit fails kit.Refusal) {
  @kit = change(@kit) catch refusal {
    expect status == if refusal == :no_such_piece { 404 } else { 409 }
    return
  }

  expect status == 200
}

fn expect_agreement(student: Person, model: Model, id: Int, exercise: Str) {
  playing = model.playing(exercise)
  reply = student.copy_of(id)
  if playing is some(strokes) {
    beats = json.decode<List<arrangement.ArrangedBeat>>(reply.json_at("beats"))
    expect beats.map(beat => Set.of(beat.notes.map(note => note.played))) == strokes
  } else if model.is_linked {
    expect reply.json_at("playable") == "false"
  } else {
    expect reply.status() == 404
  }

  routines = student.client.get("{student.path()}/routines")
  expect routines.json_at("items.0.playable") == "{playing is not none}"
  expect student.records()
    == model.records.map(played => "100 {if played == playing { "current" } else { "earlier" }}")
}

test "copies, routines and records follow any history of changes" (actions: [Action; 12]) {
  set_time_limit(5m)
  with_server(() => {
    tess = add_teacher("tess")
    students = [add_student("sam", tess), add_student("sue", tess)]
    id = add_exercise(tess)
    for student in students {
      _ = (link(tess, student, id), add_routine(tess, student, [id]))
    }

    var models = [Model {}, Model {}], exercise: Text = groove
    first: List<Action> = [:record(:sam), :record(:sue)]
    for action in first + actions {
      match action {
        :add(who, drum) => {
          status = students[Int(who)].add_piece(drum.name).status()
          models[Int(who)].change_kit(status, kit => kit.adding(drum.name))
        }
        :remove(who, drum) => {
          status = students[Int(who)].remove_piece(drum.name).status()
          models[Int(who)].change_kit(status, kit => kit.removing(drum.name))
        }
        :replace(who, drum, new) => {
          status = students[Int(who)].replace_piece(drum.name, new.name).status()
          models[Int(who)].change_kit(status, kit => kit.replacing(drum.name, new.name))
        }
        :toggle_link(who) => {
          edit model = models[Int(who)]
          method = if model.is_linked { "DELETE" } else { "PUT" }
          _ = tess.client.call(method, "{students[Int(who)].path()}/copies/{id}", "")
          model.is_linked = not model.is_linked
        }
        :record(who) => if models[Int(who)].playing(exercise) is some(playing) {
          _ = students[Int(who)].record(id, students[Int(who)].arrangement_of(id), 100)
          models[Int(who)].records.push(playing)
        }
        :revise => {
          exercise = if exercise == groove { groove.replace("kick", "pad") } else { groove }
          _ = tess.client.put("/exercises/{id}", exercise)
        }
        :crash => {
          kill()
          start([])
        }
      }

      for i, student in students { expect_agreement(student, models[i], id, exercise) }
    }
  })
}
