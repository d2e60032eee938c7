// Pausing and resuming, as a caller sees them.
import drfq { ClientId, Demand, Scheduler, Ticket, Usage }
import ./helpers { serve }

const bake = Demand { processor: 100 }

// Returns a scheduler with a depth of 1, and Ann and Bo.
fn studio() -> (Scheduler<Text>, ClientId, ClientId) {
  var scheduler = Scheduler<Text>.new(1)
  (ann, bo) = (scheduler.add_client(), scheduler.add_client())
  (scheduler, ann, bo)
}

// Submits the items that `names` lists, with spaces between them.
fn submit(edit scheduler: Scheduler<Text>, id: ClientId, names: Str, now: Int = 0) {
  for name in names.words() { scheduler.submit(id, name, bake, now) }
}

test "a paused client's items are held, and still count as waiting" {
  var (scheduler, ann, bo) = studio()
  submit(edit scheduler, ann, "a1 a2")
  submit(edit scheduler, bo, "b1 b2")
  scheduler.pause(ann)
  expect serve(edit scheduler) == "b1 b2"
  expect scheduler.is_paused(ann) and not scheduler.is_paused(bo)

  report = scheduler.report(ann)
  expect report.waiting == 2 and report.waiting_since == 0 and report.used == Usage {}
  expect scheduler.waiting == 2
}

test "a paused client can submit, and its waits include the pause" {
  var (scheduler, ann, _) = studio()
  submit(edit scheduler, ann, "a1 a2")
  scheduler.pause(ann)
  submit(edit scheduler, ann, "a3", now: 20)
  expect scheduler.admit(30) is none

  scheduler.resume(ann)
  for (now, name) in [(50, "a1"), (60, "a2"), (70, "a3")] {
    expect serve(edit scheduler, 1, now) == name
  }

  expect scheduler.report(ann).total_wait == 160 and scheduler.report(ann).longest_wait == 60
}

test "one resume undoes two pauses, and resuming an unpaused client changes nothing" {
  var (scheduler, ann, bo) = studio()
  submit(edit scheduler, ann, "a1 a2 a3")
  submit(edit scheduler, bo, "b1 b2 b3")
  expect serve(edit scheduler, 2) == "a1 b1"

  scheduler.pause(ann)
  scheduler.pause(ann)
  scheduler.resume(ann)
  scheduler.resume(bo)
  expect not scheduler.is_paused(ann) and not scheduler.is_paused(bo)
  expect serve(edit scheduler) == "a2 b2 a3 b3"
}

test "an item in flight is corrected during a pause, and the debt outlasts it" {
  var (scheduler, ann, bo) = studio()
  submit(edit scheduler, ann, "a1 a2")
  submit(edit scheduler, bo, "b1 b2 b3 b4")
  (name, ticket) = scheduler.admit(0) else panic("there's room")
  expect name == "a1"

  scheduler.pause(ann)
  scheduler.complete(ticket, Demand { processor: 250, disk: 40 })
  expect scheduler.report(ann).used == Usage { processor: 250, disk: 40 }

  scheduler.resume(ann)
  expect serve(edit scheduler) == "b1 b2 b3 a2 b4"
}

test "a client with no items can be paused" {
  var (scheduler, ann, _) = studio()
  scheduler.pause(ann)
  scheduler.resume(ann)
  expect scheduler.admit(0) is none

  scheduler.pause(ann)
  submit(edit scheduler, ann, "a1 a2")
  expect scheduler.admit(0) is none
  scheduler.resume(ann)
  expect serve(edit scheduler) == "a1 a2"
}

test "a pause builds up no credit" {
  var (scheduler, ann, bo) = studio()
  submit(edit scheduler, bo, "b ".repeat(2000))
  submit(edit scheduler, ann, "a ".repeat(50))
  scheduler.pause(ann)
  _ = serve(edit scheduler, each(1, 10, 1000))
  scheduler.resume(ann)
  expect serve(edit scheduler, 6) == "a b a b a b"
}

test "held items don't keep another client in debt" {
  var (scheduler, ann, bo) = studio()
  submit(edit scheduler, bo, "b0")
  submit(edit scheduler, ann, "a1")

  // Either Bo's completion or Ann's pause is what leaves the server with nothing to do.
  if each(true, false) { scheduler.pause(ann) }
  expect serve(edit scheduler, 1, actual: Demand { processor: 10_000 }) == "b0"
  scheduler.pause(ann)

  submit(edit scheduler, bo, "b1 b2")
  submit(edit scheduler, scheduler.add_client(), "c1 c2")
  expect serve(edit scheduler) == "b1 c1 b2 c2"
}

type Step = submit(Bool, u8) | admit | complete(u8, u8)

// Ann's first item is admitted, and she's paused with `held` more, to which she keeps adding. Two
// others take the steps. Returns the client and virtual start of each admission.
fn others_admissions(depth: Int, held: Size, steps: [Step]) -> List<(ClientId, i128)> {
  var scheduler = Scheduler<Text>.new(depth), admissions = List<(ClientId, i128)>()
  ids = [scheduler.add_client(), scheduler.add_client()]
  ann = scheduler.add_client()
  submit(edit scheduler, ann, "a ".repeat(1 + held))
  (_, first) = scheduler.admit(0) else panic("there's room")
  var flying: List<Ticket> = [first]
  if held > 0 { scheduler.pause(ann) }
  for step in steps {
    if held > 0 { submit(edit scheduler, ann, "a") }
    match step {
      :submit(client, ticks) => scheduler.submit(ids[Int(client)], "", Demand { disk: ticks }, 0)
      :admit => if scheduler.admit(0) is some((_, ticket)) {
        admissions.push((ticket.client, ticket.virtual_start))
        flying.push(ticket)
      }
      :complete(pick, ticks) => if not flying.is_empty() {
        scheduler.complete(flying.remove(pick % flying.size), Demand { disk: ticks })
      }
    }
  }

  admissions
}

test "the others are served just as if a paused client had nothing waiting" (steps: List<Step>) {
  depth = each(1, 3)
  expect others_admissions(depth, held: 2, steps) == others_admissions(depth, held: 0, steps)
}
