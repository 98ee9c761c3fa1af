// Where a request waits to ask the gate, without holding a database connection. Each one reads all
// of stable, so a queue runs one at a time.
import error
import json
import server/db { Tx }
import server/http
import server/slots
import ./history
import ./refusals { Refused }

// Promotions and retirements take turns anyway, so they share one. Checks have their own, so that
// they hold up neither.
pub type Queue = promotions | checks

// How long a request may wait behind others.
const max_wait = 60s

// What a request needs to wait for its turn, read stable and search it.
pub const limits = http.Options { time_limit: max_wait + 60s, cpu: 20s, memory: 3 << 30 }

// Answers with 409 if the gate refuses, and fails with 503 `busy` if the turn doesn't come in time.
pub fn answer_in_turn<E>(
  queue: Queue,
  answer: fn() -> http.Response fails E | Refused | error.Error,
) -> http.Response {
  slots.run_when_free(queue.name, () => 1, max_wait, () => {
    answer() catch Refused(refused) { http.json(409, json.encode(refused)) }
  }) else fail error.unavailable("too many {queue} are waiting", code: "busy")
}

// Runs a promotion or a retirement in a transaction, and answers with 201 once that's committed.
pub fn change_stable<E>(
  attempt: fn(edit Tx) -> history.Promotion fails E | Refused | error.Error,
) -> http.Response {
  answer_in_turn(:promotions, () => {
    // Only this kind of transaction may call `compute`, which keeps other requests from waiting for
    // the search. Nothing in it can deadlock, so it needs no retries.
    entry = db.transaction_no_retry(tx => attempt(edit tx))
    http.json(201, json.encode(entry))
  })
}
