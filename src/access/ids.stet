// The ids of a student's routines and records.
part of access

type Counters {}

Counters is tables.OfParent {
  Parent = Students
  name = "id_counter"
  parent_column = "student_id"
}

pub type Series = routines | records
pub Series is Row

// An id is never given out again, so a repeated delete can't remove a newer row.
pub fn next_id(viewer: Viewer, edit tx: Tx, series: Series) -> Int {
  counters = Counters.under(student_of(viewer).as_parents()).writable()
  tx.execute("""
    insert into {counters.under_parent(viewer.student_id)} (series, last_id) values ({series}, 0)
    on conflict (student_id, series) do nothing
    """)
  row.required(
    tx.execute_one<Int>(
      "update {counters} set last_id = last_id + 1 where series = {series} returning last_id"
    )
  )
}
