// A server from before standing lists may be left running through an upgrade. These send the
// database the statements that it would.
import keys
import sql
import server/scenarios
import ./helpers {
  Person, add_exercise, add_student, add_teacher, execute, link, may, set_list, with_server,
}

with scenarios
with Keys, keys.KeyChecks = helpers.fake_keys()

const snare_study: Str = `
  {"title":"Study","score":{"beats":[[{"limb":"left_hand","instrument":"snare","essential":true}]]}}
  `

const pad_and_cowbell: Str = `{"pieces":[{"instrument":"pad"},{"instrument":"cowbell"}]}`

const revised_score: Str =
  `{"beats":[[{"limb":"right_hand","instrument":"snare","essential":true}]]}`

// What either score comes to without the list.
const lost: Str = `
  {"loses_essential_notes":[
    {"beat":1,"note":{"limb":"left_hand","instrument":"snare","essential":true}}]}
  `

// Student 3 has only a pad. They have a copy of exercise 1, which needs their standing list, and
// none of exercise 2.
fn with_standing_list(scene: fn(Person, Person)) {
  with_server(() => {
    tess = add_teacher("tess")
    sam = add_student("sam", tess)
    _ = sam.client.put("{sam.path()}/kit", `{"pieces":[{"instrument":"pad"}]}`)
    _ = (add_exercise(tess, snare_study), add_exercise(tess, snare_study), link(tess, sam, 1))
    _ = set_list(tess, sam, [may("snare", "pad")])
    expect sam.plays(1) == "pad"
    scenarios.allow_wrong_statements()
    scene(tess, sam)
  })
}

fn view(tess: Person, sam: Person) -> List<Text> {
  ["{sam.path()}/kit", "/exercises/1", "{sam.path()}/copies", "{sam.path()}/copies/1"].map(
    path => tess.client.get(path).body
  )
}

fn is_refused(statement: sql.Statement) -> Bool {
  execute(statement) catch _ { return true }
  false
}

test "a server from before standing lists can't change a kit, revise or link, and this one can" {
  with_standing_list((tess, sam) => {
    before = view(tess, sam)
    expect is_refused("""
      with changed as (
        update student set kit = {pad_and_cowbell}::text::jsonb, kit_version = kit_version + 1)
      update exercise_copy
      set outcome = {lost}::text::jsonb, arrangement_id = null, kit_version = 3, score_version = 0
      """)
    expect is_refused("""
      with revised as (
        update exercise set score = {revised_score}::text::jsonb, score_version = score_version + 1
        where id = 1)
      update exercise_copy
      set outcome = {lost}::text::jsonb, arrangement_id = null, kit_version = 2, score_version = 1
      """)
    expect is_refused("""
      insert into exercise_copy
        (student_id, exercise_id, outcome, arrangement_id, kit_version, score_version)
      values (3, 2, {lost}::text::jsonb, null, 2, 0)
      """)
    expect view(tess, sam) == before

    expect sam.add_piece("cowbell").status() == 200
    expect tess.client.put("/exercises/1", snare_study.replace("left", "right")).status() == 204
    expect link(tess, sam, 2).status() == 204
    expect sam.plays(1) == "pad" and sam.plays(2) == "pad"
  })
}
