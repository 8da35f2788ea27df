// Limits how much an account may upload. That also bounds the memory that matching needs, since it
// reads one observer at a time.
import error
import server/db { Tx }
import server/row
import ./access { Member }
import ./copies { CopyKey }

const max_distinct = 1_000_000
const max_copies = 1_000_000

// Counts these measurements toward the observer's allowances, or fails with 409 if there's no room.
pub fn spend(observer: Member, edit tx: Tx, sent: [CopyKey]) {
  account = access.own_account(observer)

  // This comes first, so that the observer's uploads take turns.
  uploaded = row.required(
    tx.execute_one<Int>("update {account} set uploaded = uploaded + {sent.size} returning uploaded")
  )

  // A search for copies would conflict with other observers' uploads, whereas an insert doesn't.
  added =
    tx.insert_all_new_and_count(access.own_distinct_measurements(observer), copies.unique_key, sent)
  copied = row.required(
    tx.execute_one<Int>(
      "update {account} set copies = copies + {sent.size - added} returning copies"
    )
  )
  if uploaded - copied > max_distinct {
    fail error.conflict("an account may upload {max_distinct} distinct measurements", code: "quota")
  }

  if copied > max_copies {
    fail error.conflict(
      "an account may upload {max_copies} copies, so send only new measurements",
      code: "too_many_copies",
    )
  }
}
