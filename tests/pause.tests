// Pausing and resuming, as a caller sees them.
import drfq { ClientId, Demand, Resource, Scheduler, Ticket, Usage }
import drfq/pipeline { Pipeline }
import ./helpers { demand_of, serve, studio_units }

const bake = Demand { processor: 100 }

// Returns a scheduler with a depth of 1, and Ann and Bo.
fn studio() -> (Scheduler<Text>, ClientId, ClientId) {
  var scheduler = Scheduler<Text>.new(1)
  (ann, bo) = (scheduler.add_client(), scheduler.add_client())
  (scheduler, ann, bo)
}

// Submits the items that `names` lists, with spaces between them.
fn submit(edit scheduler: Scheduler<Text>, id: ClientId, names: Str, now: Int = 0) {
  for name in names.words() { scheduler.submit(id, name, bake, now) }
}

test "a paused client's items are held, and still count as waiting" {
  var (scheduler, ann, bo) = studio()
  submit(edit scheduler, ann, "a1 a2")
  submit(edit scheduler, bo, "b1 b2")
  scheduler.pause(ann)
  expect serve(edit scheduler) == "b1 b2"
  expect scheduler.is_paused(ann) and not scheduler.is_paused(bo)

  report = scheduler.report(ann)
  expect report.waiting == 2 and report.waiting_since == 0 and report.used == Usage {}
  expect scheduler.waiting == 2
}

test "a paused client can submit, and its waits include the pause" {
  var (scheduler, ann, _) = studio()
  submit(edit scheduler, ann, "a1 a2")
  scheduler.pause(ann)
  submit(edit scheduler, ann, "a3", now: 20)
  expect scheduler.admit(30) is none

  scheduler.resume(ann)
  for (now, name) in [(50, "a1"), (60, "a2"), (70, "a3")] {
    expect serve(edit scheduler, 1, now) == name
  }

  expect scheduler.report(ann).total_wait == 160 and scheduler.report(ann).longest_wait == 60
}

test "one resume undoes two pauses, and resuming an unpaused client changes nothing" {
  var (scheduler, ann, bo) = studio()
  submit(edit scheduler, ann, "a1 a2 a3")
  submit(edit scheduler, bo, "b1 b2 b3")
  expect serve(edit scheduler, 2) == "a1 b1"

  scheduler.pause(ann)
  scheduler.pause(ann)
  scheduler.resume(ann)
  scheduler.resume(bo)
  expect not scheduler.is_paused(ann) and not scheduler.is_paused(bo)
  expect serve(edit scheduler) == "a2 b2 a3 b3"
}

test "an item in flight is corrected during a pause, and the debt outlasts it" {
  var (scheduler, ann, bo) = studio()
  submit(edit scheduler, ann, "a1 a2")
  submit(edit scheduler, bo, "b1 b2 b3 b4")
  (name, ticket) = scheduler.admit(0) else panic("there's room")
  expect name == "a1"

  scheduler.pause(ann)
  scheduler.complete(ticket, Demand { processor: 250, disk: 40 })
  expect scheduler.report(ann).used == Usage { processor: 250, disk: 40 }

  scheduler.resume(ann)
  expect serve(edit scheduler) == "b1 b2 b3 a2 b4"
}

test "a client with no items can be paused" {
  var (scheduler, ann, _) = studio()
  scheduler.pause(ann)
  scheduler.resume(ann)
  expect scheduler.admit(0) is none

  scheduler.pause(ann)
  submit(edit scheduler, ann, "a1 a2")
  expect scheduler.admit(0) is none
  scheduler.resume(ann)
  expect serve(edit scheduler) == "a1 a2"
}

test "a pause builds up no credit" {
  var (scheduler, ann, bo) = studio()
  submit(edit scheduler, bo, "b ".repeat(2000))
  submit(edit scheduler, ann, "a ".repeat(50))
  scheduler.pause(ann)
  _ = serve(edit scheduler, each(1, 10, 1000))
  scheduler.resume(ann)
  expect serve(edit scheduler, 6) == "a b a b a b"
}

test "held items don't keep another client in debt" {
  var (scheduler, ann, bo) = studio()
  submit(edit scheduler, bo, "b0")
  submit(edit scheduler, ann, "a1")

  // Either Bo's completion or Ann's pause is what leaves the server with nothing to do.
  if each(true, false) { scheduler.pause(ann) }
  expect serve(edit scheduler, 1, actual: Demand { processor: 10_000 }) == "b0"
  scheduler.pause(ann)

  submit(edit scheduler, bo, "b1 b2")
  submit(edit scheduler, scheduler.add_client(), "c1 c2")
  expect serve(edit scheduler) == "b1 c1 b2 c2"
}

test "a pause of no length has its client's debt forgotten, if there's no other work just then" {
  (is_paused, ahead) = each((false, 30), (true, 0))
  var (scheduler, ann, bo) = studio()
  for _ in 0..2 { scheduler.submit(ann, "a", Demand { processor: 3000 }, 0) }
  expect serve(edit scheduler, 1) == "a"
  if is_paused {
    scheduler.pause(ann)
    scheduler.resume(ann)
  }

  submit(edit scheduler, bo, "b ".repeat(40))
  expect serve(edit scheduler, ahead + 1) == "b ".repeat(ahead) + "a"
}

test "a pause doesn't stop the items that are queued for graphics" {
  var pipeline = Pipeline<Int>.new(40, studio_units)
  ann = pipeline.add_client()
  for item in 0..100 { pipeline.submit(ann, item, demand_of((10, 10, 10_000)), 0) }
  for item in 0..40 {
    for resource in [Resource.processor, Resource.disk] {
      expect pipeline.start(resource, 0) == item
      expect pipeline.finish(resource, 10) is none
    }
  }

  for engine in 0..2 { expect pipeline.start_unit(:graphics, engine, 0) == engine }
  pipeline.pause(ann)
  for item in 0..40 {
    expect pipeline.finish_unit(:graphics, item % 2, 10_000)?.item == item
    expect pipeline.start_unit(:graphics, item % 2, 0)
      == if item < 38 { some(item + 2) } else { none }
    for unit in 0..16 { expect pipeline.start_unit(:processor, unit, 0) is none }
  }

  report = pipeline.report(ann)
  expect report.completed == 40 and report.waiting == 60
  expect report.used == Usage { processor: 400, disk: 400, graphics: 400_000 }
}

type Step = submit(Bool, u8) | admit | complete(u8, u8)

// Ann's first item is admitted, and she's paused with `held` more, to which she keeps adding. Two
// others take the steps. Returns the client and virtual start of each admission.
fn others_admissions(depth: Int, held: Size, steps: [Step]) -> List<(ClientId, i128)> {
  var scheduler = Scheduler<Text>.new(depth), admissions = List<(ClientId, i128)>()
  ids = [scheduler.add_client(), scheduler.add_client()]
  ann = scheduler.add_client()
  submit(edit scheduler, ann, "a ".repeat(1 + held))
  (_, first) = scheduler.admit(0) else panic("there's room")
  var flying: List<Ticket> = [first]
  if held > 0 { scheduler.pause(ann) }
  for step in steps {
    if held > 0 { submit(edit scheduler, ann, "a") }
    match step {
      :submit(client, ticks) => scheduler.submit(ids[Int(client)], "", Demand { disk: ticks }, 0)
      :admit => if scheduler.admit(0) is some((_, ticket)) {
        admissions.push((ticket.client, ticket.virtual_start))
        flying.push(ticket)
      }
      :complete(pick, ticks) => if not flying.is_empty() {
        scheduler.complete(flying.remove(pick % flying.size), Demand { disk: ticks })
      }
    }
  }

  admissions
}

test "the others are served just as if a paused client had nothing waiting" (steps: List<Step>) {
  depth = each(1, 3)
  expect others_admissions(depth, held: 2, steps) == others_admissions(depth, held: 0, steps)
}
