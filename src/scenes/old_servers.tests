// A server from before standing lists may be left running through an upgrade. These send the
// database the statements that it would.
import json
import keys
import sql
import server/scenarios
import /src/kit { Kit }
import /src/score { Note, Score }
import ./helpers { Person, add_exercise, draft, is_refused_by, link, may, revise, set_list }
import ./lessons { with_lesson }

with scenarios
with Keys, keys.KeyChecks = helpers.fake_keys()

const pad_alone = Kit.of(["pad"])
const pad_and_cowbell = Kit.of(["pad", "cowbell"])
const snare = Note { limb: :left_hand, instrument: "snare", is_essential: true }
const first_score = Score { beats: [[snare]] }
const revised_score = Score { beats: [[Note { ..snare, limb: :right_hand }]] }

// What the score comes to without the list.
const lost: Str = `
  {"loses_essential_notes":[
    {"beat":1,"note":{"limb":"left_hand","instrument":"snare","essential":true}}]}
  `

// Student 3 has only a pad. They have a copy of exercise 1, which needs their standing list, and
// none of exercise 2.
fn with_standing_list(scene: fn(Person, Person)) {
  with_lesson(draft(first_score), (tess, sam, _) => {
    _ = add_exercise(tess, draft(first_score))
    _ = (sam.set_kit(pad_alone), set_list(tess, sam, [may("snare", "pad")]))
    expect sam.plays(1) == "pad"
    scenarios.allow_wrong_statements()
    scene(tess, sam)
  })
}

fn view(tess: Person, sam: Person) -> List<Text> {
  ["{sam.path()}/kit", "/exercises/1", "{sam.path()}/copies", "{sam.path()}/copies/1"].map(
    path => tess.client.get(path).body
  )
}

// The first release had no versions. Those that followed it kept them, but had no standing lists.
type Release = first | with_versions

// Every way in which they saved a copy. A kit or a score may be sent again just as it was.
type OldWrite = change_kit | resend_kit | revise | resend_score | link

fn Release.statement(self, write: OldWrite) -> sql.Statement {
  kit = json.encode(if write is :change_kit { pad_and_cowbell } else { pad_alone })
  score = json.encode(if write is :revise { revised_score } else { first_score })
  match (self, write) {
    (:first, :change_kit | :resend_kit) => """
      with changed as (update student set kit = {kit}::text::jsonb)
      update exercise_copy set outcome = {lost}::text::jsonb, arrangement_id = null
      """
    (:first, :revise | :resend_score) => """
      with revised as (update exercise set score = {score}::text::jsonb where id = 1)
      update exercise_copy set outcome = {lost}::text::jsonb, arrangement_id = null
      """
    (:first, :link) => """
      insert into exercise_copy (student_id, exercise_id, outcome, arrangement_id)
      values (3, 2, {lost}::text::jsonb, null)
      """
    (:with_versions, :change_kit | :resend_kit) => """
      with changed as (update student set kit = {kit}::text::jsonb, kit_version = kit_version + 1)
      update exercise_copy
      set outcome = {lost}::text::jsonb, arrangement_id = null, kit_version = 3, score_version = 0
      """
    (:with_versions, :revise | :resend_score) => """
      with revised as (
        update exercise set score = {score}::text::jsonb, score_version = score_version + 1
        where id = 1)
      update exercise_copy
      set outcome = {lost}::text::jsonb, arrangement_id = null, kit_version = 2, score_version = 1
      """
    (:with_versions, :link) => """
      insert into exercise_copy
        (student_id, exercise_id, outcome, arrangement_id, kit_version, score_version)
      values (3, 2, {lost}::text::jsonb, null, 2, 0)
      """
  }
}

// The constraint or the column that stops each of those. The log escapes a message's quotes.
table obstacle(release: Release, write: OldWrite) -> Str {
  :first         | :change_kit                  => "changed_kit_has_new_version"
  :first         | :revise                      => "changed_score_has_new_version"
  :first         | :resend_kit or :resend_score => "changed_copy_has_new_version"
  :first         | :link                        => "setup_version"
  :with_versions | _                            => `column \x22kit_version\x22 of relation`
}

test "no server from before standing lists can save a copy without one, and this one carries on" {
  (release, write) = (each(Release.all), each(OldWrite.all))
  with_standing_list((tess, sam) => {
    before = view(tess, sam)
    expect is_refused_by(obstacle(release, write), release.statement(write))
    expect view(tess, sam) == before

    expect sam.add_piece("cowbell").status() == 200
    expect revise(tess, 1, draft(revised_score)).status() == 204
    expect link(tess, sam, 2).status() == 204
    expect sam.plays(1) == "pad" and sam.plays(2) == "pad"
  })
}
