// Runs generated histories on the server and on a model that stores no copies, and compares all
// that each student can read after every step. The model calls none of the program's functions. It
// arranges a beat by trying every way to play it.
import json { Json }
import keys
import server/scenarios { Reply, kill, start }
import /src/arrangement { ArrangedBeat, Obstacle }
import /src/arrangement_model { best_way }
import /src/kit { Kit, Piece }
import /src/pattern { Pattern }
import /src/placement { Placed, Stroke }
import /src/score { Score, Substitute }
import ./helpers {
  Person, add_exercise, add_routine, add_student, add_teacher, groove, may, revise, set_list,
  with_server,
}

with scenarios
with Keys, keys.KeyChecks = helpers.fake_keys()

// ## What can happen

type Who = sam | sue
type Which = first | second | third
type Drum = kick | snare | hi_hat | pad

// Picks from a list, counting round it if it's short.
type Pick = Int where 0 <= it <= 3

// There are few speeds, so that records often tie.
table Speed | bpm: Int {
  slow      | 90
  steady    | 100
  fast      | 120
}

data Entry { from: Drum, to: Drum, limb: score.Limb? }
type Entries = List<Entry> where it.size <= 4

fn Entry.substitute(self) -> Substitute? {
  if @from != @to { may(@from.name, @to.name, @limb) } else { none }
}

type Action =
  | remove(Who, Drum)
  | replace(Who, Drum, Drum)
  | add(Who, Drum)
  | set_kit(Who, [Drum; 3], Drum)
  | set_list(Who, Entries)
  | add_entry(Who, Entry, Pick)
  | revise(Which, Version)
  | toggle_link(Who, Which)
  | add_routine(Who, [Which; 3])
  | delete_routine(Who, Pick)
  | record(Who, Which, Speed)
  | record_on_any_arrangement(Who, Which, Pick, Speed)
  | delete_record(Who, Pick)
  | crash

// On a full kit, `relaxed` has the same strokes as `groove`, but none of its notes is essential.
type Version = groove | relaxed | feet | on_pad | real_snare

fn Version.exercise(self) -> Text {
  match self {
    :groove => helpers.groove
    :relaxed => helpers.groove.replace(`"essential":true`, `"priority":0`)
    :on_pad => helpers.groove.replace("kick", "pad")
    :real_snare => helpers.groove.replace(`"beats"`, `"own_substitutes_only":["snare"],"beats"`)
    :feet => `
      {"title":"Feet","score":{
      "beats":[
        [{"limb":"right_foot","instrument":"kick","essential":true}],
        [],
        [{"limb":"right_foot","instrument":"kick","priority":5},
         {"limb":"left_hand","instrument":"snare"}]],
      "substitutes":[
        {"from":"kick","to":"snare","limb":"left_hand"},
        {"from":"kick","to":"pad"},
        {"from":"snare","to":"hi_hat"}]}}
      `
  }
}

fn Version.score(self) -> Score { json.parse(@exercise()).at("score").decode<Score>() }

// ## The model

// What's played on each beat.
type Playing = List<Set<Stroke>>

data ExpectedBeat { notes: Set<Placed> = Set(), dropped: Set<score.Note> = Set() }
data Expected { beats: List<ExpectedBeat> = [], obstacles: Set<Obstacle> = Set() }

fn Expected.of(original: Score, student: Student) -> Expected {
  var expected = Expected {}
  for i, notes in original.beats {
    var beat = ExpectedBeat {}
    for at, stroke in best_way(notes, original, student.standing, student.pieces) {
      note = notes[at]
      if stroke is some(played) {
        beat.notes.add(Placed { written: note, played })
      } else {
        beat.dropped.add(note)
        if note.is_essential { expected.obstacles.add(Obstacle { beat: i + 1, note }) }
      }
    }

    expected.beats.push(beat)
  }

  expected
}

fn Expected.playing(self) -> Playing? {
  if not @obstacles.is_empty() or @beats.all(beat => beat.notes.is_empty()) { return none }
  @beats.map(beat => Set.of(beat.notes.map(note => note.played)))
}

data Routine { id: Int, exercise_ids: List<Int> }
data Record { id: Int, exercise_id: Int, bpm: Int, arrangement_id: Text }

data Student {
  person: Person,
  pieces: List<Piece>,
  standing: List<Substitute> = [],
  linked: Set<Int> = Set(),
  routines: List<Routine> = [],
  records: List<Record> = [],
}

fn Student.has(self, drum: Drum) -> Bool { @pieces.any(piece => piece.instrument == drum.name) }

// A piece that's in the kit keeps its place and its list. A new one takes the drum's place.
fn Student.pieces_after_replacing(self, drum: Drum, new: Drum) -> List<Piece> {
  place = if @has(new) { new.name } else { drum.name }
  kept = @pieces.filter(piece => piece.instrument == new.name).flat_map(piece => piece.replaces)
  gained = @pieces
    .filter(piece => piece.instrument == drum.name)
    .flat_map(piece => piece.replaces + [piece.instrument])
    .filter(name => name != new.name)
  replacement = Piece { instrument: new.name, replaces: Set.of(kept + gained).keys() }
  @pieces
    .map(piece => if piece.instrument == place { replacement } else { piece })
    .filter(piece => piece.instrument != drum.name)
}

fn Student.get(self, part: Str) -> Reply { @person.client.get("{@person.path()}/{part}") }

data Studio {
  teacher: Person,
  students: List<Student> = [],
  originals: Map<Int, Score> = Map(),
  arrangements: Map<Text, Playing> = Map(),  // Each id that the server has shown.
}

fn Studio.exercise_id(self, which: Which) -> Int { @originals.keys()[Int(which)] }

fn Studio.playing(self, student: Student, id: Int) -> Playing? {
  if student.linked.has(id) { Expected.of(@originals[id], student).playing() } else { none }
}

fn Studio.arrangement_id(self, student: Student, id: Int) -> Text? {
  playing = try @playing(student, id)
  @arrangements.keys().first_where(shown => @arrangements[shown] == playing)
}

// Goes through the records in the order that they were set. Each has to beat the best so far, on
// the notes that the student plays now.
fn Studio.best(self, student: Student, id: Int) -> Record? {
  playing = try @playing(student, id)
  var best: Record? = none
  for record in student.records {
    if record.exercise_id != id or @arrangements[record.arrangement_id] != playing { continue }
    if record.bpm > (best?.bpm else 0) { best = record }
  }

  best
}

fn Studio.speed(self, student: Student, routine: Routine) -> Int? {
  found = routine.exercise_ids.filter_map(id => @best(student, id))
  if found.size < routine.exercise_ids.size { return none }
  found.sorted_by(record => record.bpm)[0].bpm
}

// ## Taking a step on both

data Impact is Json { rearranged: List<Int>, unplayable: List<Int> }

fn Studio.change_kit(edit self, who: Who, reply: Reply, pieces: List<Piece>) {
  @rewrite(who, reply, Student { ..@students[Int(who)], pieces })
}

fn Studio.change_list(edit self, who: Who, standing: List<Substitute>) {
  student = copy @students[Int(who)]
  @rewrite(who, set_list(@teacher, student.person, standing), Student { ..student, standing })
}

fn Studio.rewrite(edit self, who: Who, reply: Reply, after: Student) {
  before = copy @students[Int(who)]
  ids = before.linked.keys().sorted()
  expect reply.status() == 200
  expect json.decode<Impact>(reply.body) == Impact {
    rearranged: ids.filter(id => @playing(after, id) is some(now) and @playing(before, id) != now),
    unplayable: ids.filter(id => @playing(after, id) is none),
  }

  @students[Int(who)] = after
}

fn Studio.record(edit self, who: Who, exercise_id: Int, arrangement_id: Text, bpm: Int) {
  student = copy @students[Int(who)]
  reply = student.person.record(exercise_id, arrangement_id, bpm)
  if not student.linked.has(exercise_id) {
    expect reply.status() == 404
  } else if @playing(student, exercise_id) is none {
    expect reply.text_at("code") == "unplayable"
  } else if @arrangement_id(student, exercise_id) != arrangement_id {
    expect reply.text_at("code") == "arrangement_changed"
  } else {
    @students[Int(who)].records.push(Record {
      id: reply.int_at("id"),
      exercise_id,
      bpm,
      arrangement_id,
    })

    expect reply.json_at("is_best") == "{bpm > (@best(student, exercise_id)?.bpm else 0)}"
  }
}

fn Studio.act(edit self, action: Action) {
  match action {
    :remove(who, drum) => {
      student = copy @students[Int(who)]
      reply = student.person.remove_piece(drum.name)
      if student.has(drum) {
        @change_kit(who, reply, student.pieces.filter(piece => piece.instrument != drum.name))
      } else {
        expect reply.status() == 404
      }
    }
    :replace(who, drum, new) => {
      student = copy @students[Int(who)]
      reply = student.person.replace_piece(drum.name, new.name)
      if not student.has(drum) {
        expect reply.status() == 404
      } else if drum == new {
        expect reply.status() == 409
      } else {
        @change_kit(who, reply, student.pieces_after_replacing(drum, new))
      }
    }
    :add(who, drum) => {
      student = copy @students[Int(who)]
      reply = student.person.add_piece(drum.name)
      if student.has(drum) {
        expect reply.status() == 409
      } else {
        @change_kit(who, reply, student.pieces + [Piece { instrument: drum.name }])
      }
    }
    :set_kit(who, drums, replaced) => {
      pieces = Set.of(drums).map(drum => Piece {
        instrument: drum.name,
        replaces: if drum == :pad { [replaced.name] } else { [] },
      })

      reply = @students[Int(who)].person.set_kit(Kit { pieces })
      @change_kit(who, reply, pieces)
    }
    :set_list(who, entries) => @change_list(who, entries.filter_map(entry => entry.substitute()))
    :add_entry(who, entry, pick) => {
      before = copy @students[Int(who)]
      var standing = copy before.standing
      standing.insert(pick % (standing.size + 1), entry.substitute() else return)
      if standing.count(other => other.from == entry.from.name) > 4 {
        expect set_list(@teacher, before.person, standing).status() == 400
        return
      }

      @change_list(who, standing)
      for id in before.linked {
        if @playing(before, id) is not none { expect @playing(@students[Int(who)], id) is not none }
      }
    }
    :revise(which, version) => {
      id = @exercise_id(which)
      expect revise(@teacher, id, version.exercise()).status() == 204
      @originals[id] = version.score()
    }
    :toggle_link(who, which) => {
      id = @exercise_id(which)
      edit student = @students[Int(who)]
      method = if student.linked.has(id) { "DELETE" } else { "PUT" }
      expect @teacher.client.call(method, "{student.person.path()}/copies/{id}", "").status() == 204
      if student.linked.has(id) {
        _ = student.linked.swap_remove(id)
      } else {
        student.linked.add(id)
      }
    }
    :add_routine(who, exercises) => {
      exercise_ids = exercises.map(which => @exercise_id(which))
      edit student = @students[Int(who)]
      reply = add_routine(@teacher, student.person, exercise_ids)
      if exercise_ids.all(id => student.linked.has(id)) {
        student.routines.push(Routine { id: reply.int_at("id"), exercise_ids })
      } else {
        expect reply.text_at("code") == "not_linked"
      }
    }
    :delete_routine(who, pick) => {
      edit student = @students[Int(who)]
      if student.routines.is_empty() { return }
      routine = student.routines.remove(pick % student.routines.size)
      expect @teacher.client.delete("{student.person.path()}/routines/{routine.id}").status() == 204
    }
    :record(who, which, speed) => {
      id = @exercise_id(which)
      @record(who, id, @arrangement_id(@students[Int(who)], id) else "none", speed.bpm)
    }
    :record_on_any_arrangement(who, which, pick, speed) => {
      @record(who, @exercise_id(which), @arrangements.keys()[pick % @arrangements.size], speed.bpm)
    }
    :delete_record(who, pick) => {
      edit student = @students[Int(who)]
      if student.records.is_empty() { return }
      record = student.records.remove(pick % student.records.size)
      expect student.person.delete_record(record.id).status() == 204
    }
    :crash => {
      kill()
      start([])
    }
  }
}

// ## Comparing them

data ShownBest is Json { record_id: Int, bpm: Int }

fn Studio.shown_best(self, student: Student, id: Int) -> ShownBest? {
  @best(student, id).map(record => ShownBest { record_id: record.id, bpm: record.bpm })
}

data ShownCopy is Json {
  playable: Bool,
  arrangement_id: Text?,
  best: ShownBest?,
  beats: List<ArrangedBeat>?,
  reason: Text?,
  obstacles: List<Obstacle> = [],
  original: Score,
}

fn Studio.compare_copy(edit self, student: Student, id: Int) {
  reply = student.person.copy_of(id)
  if not student.linked.has(id) {
    expect reply.status() == 404
    return
  }

  (shown, expected) = (json.decode<ShownCopy>(reply.body), Expected.of(@originals[id], student))
  expect shown.original == @originals[id] and Set.of(shown.obstacles) == expected.obstacles
  expect shown.best == @shown_best(student, id)
  playing = expected.playing() else {
    expect not shown.playable and shown.beats is none and shown.arrangement_id is none
    expect shown.reason
      == if expected.obstacles.is_empty() { "loses_every_note" } else { "loses_essential_notes" }
    return
  }

  expect shown.playable and shown.reason is none
  expect (shown.beats else []).map(beat => ExpectedBeat {
    notes: Set.of(beat.notes),
    dropped: Set.of(beat.dropped),
  }) == expected.beats

  // Two arrangements have the same id exactly when they have the same strokes.
  arrangement_id = reply.text_at("arrangement_id")
  expect @arrangements.all((other_id, other) => (other_id == arrangement_id) == (other == playing))
  @arrangements[arrangement_id] = playing
}

data ListedCopy is Json {
  exercise_id: Int,
  playable: Bool,
  arrangement_id: Text?,
  best: ShownBest?,
}

data ListedRoutine is Json {
  id: Int,
  exercise_ids: List<Int>,
  playable: Bool,
  blocked_by: List<Int>,
  bpm: Int?,
}

data ListedRecord is Json {
  id: Int,
  exercise_id: Int,
  bpm: Int,
  arrangement_id: Text,
  arrangement: Text,
}

fn Studio.compare_lists(self, student: Student) {
  expect json.decode<List<ListedCopy>>(student.get("copies").json_at("items"))
    == student.linked.keys().sorted().map(id => ListedCopy {
      exercise_id: id,
      playable: @playing(student, id) is not none,
      arrangement_id: @arrangement_id(student, id),
      best: @shown_best(student, id),
    })

  expect json.decode<List<ListedRoutine>>(student.get("routines").json_at("items"))
    == student.routines.map(routine => ListedRoutine {
      id: routine.id,
      exercise_ids: routine.exercise_ids,
      playable: routine.exercise_ids.all(id => @playing(student, id) is not none),
      blocked_by: Set.of(routine.exercise_ids).filter(id => @playing(student, id) is none).keys(),
      bpm: @speed(student, routine),
    })

  expect json.decode<List<ListedRecord>>(student.get("records").json_at("items"))
    == student.records.map(record => {
      is_current = @playing(student, record.exercise_id) == @arrangements[record.arrangement_id]
      ListedRecord {
        id: record.id,
        exercise_id: record.exercise_id,
        bpm: record.bpm,
        arrangement_id: record.arrangement_id,
        arrangement: if is_current { "current" } else { "earlier" },
      }
    })
}

data Gap is Json {
  instrument: Text,
  exercise_ids: List<Int> = [],
  essential_in: List<Int> = [],
  suggestions: List<Text> = [],
}

fn Studio.compare_gaps(self, student: Student) {
  in_kit = student.pieces.map(piece => piece.instrument)
  var gaps = Map<Text, Gap>()
  for id in student.linked.keys().sorted() {
    original = @originals[id]
    usable = (student.standing + original.substitutes).filter(entry => in_kit.has(entry.to))
    for note in original.beats.flat_map(beat => beat) {
      instrument = note.instrument
      if in_kit.has(instrument) or original.own_substitutes_only.has(instrument) { continue }
      if usable.any(entry => entry.from == instrument) { continue }

      edit gap = gaps.get_or_insert(instrument, Gap { instrument })
      gap.exercise_ids.push_unique(id)
      if note.is_essential { gap.essential_in.push_unique(id) }
      for piece in student.pieces {
        if piece.replaces.has(instrument) { gap.suggestions.push_unique(piece.instrument) }
      }
    }
  }

  expect student.get("gaps").json_at("items")
    == json.encode(gaps.keys().sorted().map(name => gaps[name]))
}

fn Studio.compare(edit self) {
  listed = @teacher.client.get("/students")
  for i, student in copy @students {
    expect listed.int_at("items.{i}.unplayable")
      == student.linked.count(id => @playing(student, id) is none)
    expect json.decode<Kit>(student.get("kit").body).pieces == student.pieces
    expect student.get("substitutes").json_at("substitutes") == json.encode(student.standing)
    for id in @originals.keys() { @compare_copy(student, id) }
    @compare_lists(student)
    @compare_gaps(student)
  }
}

// A student can look up the strokes of each arrangement that they have a record on, and no other.
fn Studio.compare_arrangements(self) {
  for student in @students {
    for id, playing in @arrangements {
      reply = student.get("arrangements/{id}")
      if student.records.any(record => record.arrangement_id == id) {
        expect json.decode<Pattern>(reply.body).beats.map(strokes => Set.of(strokes)) == playing
      } else {
        expect reply.status() == 404
      }
    }
  }
}

const first_kit: Str = "kick snare hi_hat hi_hat_pedal high_tom mid_tom floor_tom ride crash"

// Each student starts with all three exercises, two routines and two records.
fn Studio.open() -> Studio {
  var studio = Studio { teacher: add_teacher("tess") }
  for version in [Version.groove, :relaxed, :feet] {
    studio.originals[add_exercise(studio.teacher, version.exercise())] = version.score()
  }

  for who in Who.all {
    pieces = first_kit.words().map(instrument => Piece { instrument })
    studio.students.push(Student { person: add_student(who.name, studio.teacher), pieces })
    for which in Which.all { studio.act(:toggle_link(who, which)) }
  }

  studio.compare()
  for who in Who.all {
    studio.act(:add_routine(who, [:third, :first, :third]))
    studio.act(:add_routine(who, [:second, :first, :second]))
    studio.act(:record(who, :first, :steady))
    studio.act(:record(who, :second, :fast))
  }

  studio
}

fn follow(actions: [Action]) {
  with_server(() => {
    var studio = Studio.open()
    for action in actions {
      studio.act(action)
      studio.compare()
    }

    studio.compare_arrangements()
  })
}

test "kits, copies, routines and records follow any history of changes" (actions: [Action; 12]) {
  set_time_limit(5m)
  follow(actions)
}

// A list does nothing on a full kit, so these histories start with small ones.
test "they also follow any history that starts with small kits and standing lists" (
  kits: [[Drum; 3]; 2],
  lists: [[Entry; 4]; 2],
  actions: [Action; 6],
) {
  set_time_limit(5m)
  small_kits = Who.all.map(who => Action.set_kit(who, kits[Int(who)], :snare))
  first_lists = Who.all.map(who => Action.set_list(who, copy lists[Int(who)][..]))
  follow(small_kits + first_lists + actions)
}

// Few of the steps above are records, so these histories set several on one exercise, and then go
// on to set more after each step.
test "bests follow any history in which a student keeps setting records" (
  speeds: [Speed; 3],
  steps: [(Action, Speed); 4],
) {
  set_time_limit(5m)
  var actions = speeds.map(speed => Action.record(:sam, :first, speed))
  for (action, speed) in steps { actions.extend([action, :record(:sam, :first, speed)]) }
  follow(actions)
}
