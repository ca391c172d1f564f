// A server from before standing lists may be left running through an upgrade. These send the
// database the statements that it would.
import keys
import sql
import server/scenarios
import ./helpers {
  Person, add_exercise, add_student, add_teacher, execute, link, may, set_list, with_server,
}

with scenarios
with Keys, keys.KeyChecks = helpers.fake_keys()

// These are written as they're stored.
const pad_alone: Str = `{"pieces":[{"instrument":"pad","replaces":[]}]}`
const pad_and_cowbell = pad_alone.replace("]}]", `]},{"instrument":"cowbell","replaces":[]}]`)
const first_score: Str = `
  {"beats":[[{"limb":"left_hand","instrument":"snare","priority":0,"essential":true}]],
  "substitutes":[],"own_substitutes_only":[]}
  `
const revised_score = first_score.replace("left_hand", "right_hand")

fn draft(score: Str) -> Text { "\{\"title\":\"Study\",\"score\":{score}}" }

// What the score comes to without the list.
const lost: Str = `
  {"loses_essential_notes":[
    {"beat":1,"note":{"limb":"left_hand","instrument":"snare","essential":true}}]}
  `

// Student 3 has only a pad. They have a copy of exercise 1, which needs their standing list, and
// none of exercise 2.
fn with_standing_list(scene: fn(Person, Person)) {
  with_server(() => {
    tess = add_teacher("tess")
    sam = add_student("sam", tess)
    _ = sam.client.put("{sam.path()}/kit", pad_alone)
    for _ in 1..=2 { _ = add_exercise(tess, draft(first_score)) }
    _ = (link(tess, sam, 1), set_list(tess, sam, [may("snare", "pad")]))
    expect sam.plays(1) == "pad"
    scenarios.allow_wrong_statements()
    scene(tess, sam)
  })
}

fn view(tess: Person, sam: Person) -> List<Text> {
  ["{sam.path()}/kit", "/exercises/1", "{sam.path()}/copies", "{sam.path()}/copies/1"].map(
    path => tess.client.get(path).body
  )
}

// The first release had no versions. Those that followed it kept them, but had no standing lists.
type Release = first | with_versions

// Every way in which they saved a copy. A kit or a score may be sent again just as it was.
type Write = change_kit | resend_kit | revise | resend_score | link

fn Release.statement(self, write: Write) -> sql.Statement {
  kit = if write is :change_kit { pad_and_cowbell } else { pad_alone }
  score = if write is :revise { revised_score } else { first_score }
  match (self, write) {
    (:first, :change_kit | :resend_kit) => """
      with changed as (update student set kit = {kit}::text::jsonb)
      update exercise_copy set outcome = {lost}::text::jsonb, arrangement_id = null
      """
    (:first, :revise | :resend_score) => """
      with revised as (update exercise set score = {score}::text::jsonb where id = 1)
      update exercise_copy set outcome = {lost}::text::jsonb, arrangement_id = null
      """
    (:first, :link) => """
      insert into exercise_copy (student_id, exercise_id, outcome, arrangement_id)
      values (3, 2, {lost}::text::jsonb, null)
      """
    (:with_versions, :change_kit | :resend_kit) => """
      with changed as (update student set kit = {kit}::text::jsonb, kit_version = kit_version + 1)
      update exercise_copy
      set outcome = {lost}::text::jsonb, arrangement_id = null, kit_version = 3, score_version = 0
      """
    (:with_versions, :revise | :resend_score) => """
      with revised as (
        update exercise set score = {score}::text::jsonb, score_version = score_version + 1
        where id = 1)
      update exercise_copy
      set outcome = {lost}::text::jsonb, arrangement_id = null, kit_version = 2, score_version = 1
      """
    (:with_versions, :link) => """
      insert into exercise_copy
        (student_id, exercise_id, outcome, arrangement_id, kit_version, score_version)
      values (3, 2, {lost}::text::jsonb, null, 2, 0)
      """
  }
}

fn is_refused(statement: sql.Statement) -> Bool {
  execute(statement) catch _ { return true }
  false
}

test "no server from before standing lists can save a copy without one, and this one carries on" {
  (release, write) = (each(Release.all), each(Write.all))
  with_standing_list((tess, sam) => {
    before = view(tess, sam)
    expect is_refused(release.statement(write))
    expect view(tess, sam) == before

    expect sam.add_piece("cowbell").status() == 200
    expect tess.client.put("/exercises/1", draft(revised_score)).status() == 204
    expect link(tess, sam, 2).status() == 204
    expect sam.plays(1) == "pad" and sam.plays(2) == "pad"
  })
}
