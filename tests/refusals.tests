// A caller that asks for the earliest time before it submits never loses an item.
import drfq { ClockWentBack, Demand, Resource, Scheduler }
import drfq/pipeline { Pipeline }

port Licenses {
  release(seat: Int)
}

// It can't be copied, and dropping it gives up its seat.
unique type Bake { seat: Int } cleanup Licenses.release(seat)

test "an item that's too early for a scheduler can be submitted later" {
  var scheduler = Scheduler<Bake>.new(1)
  ann = scheduler.add_client()
  expect scheduler.admit(100) is none

  bake = Bake { seat: 7 }
  expect scheduler.earliest_time() == 100
  scheduler.submit(ann, bake, Demand {}, max(99, scheduler.earliest_time()))
  admitted = scheduler.admit(100) else panic("there's work and room")
  expect Licenses.release never called
  expect admitted.0.seat == 7
}

test "an item that's too early for a pipeline can be submitted later" {
  var pipeline = Pipeline<Bake>.new(1)
  ann = pipeline.add_client()
  expect pipeline.start(:processor, 100) is none

  bake = Bake { seat: 7 }
  expect pipeline.earliest_time() == 100
  pipeline.submit(ann, bake, Demand {}, max(99, pipeline.earliest_time()))
  expect pipeline.start(:processor, 100)?.seat == 7
  expect Licenses.release never called
}

test "a refused item is dropped" {
  var scheduler = Scheduler<Bake>.new(1)
  ann = scheduler.add_client()
  expect scheduler.admit(100) is none
  expect scheduler.submit(ann, Bake { seat: 7 }, Demand {}, 99) fails ClockWentBack { .. }
  expect Licenses.release.calls.size == 1
}

test "only a free processor moves a pipeline's earliest time on, even if it gets no work" {
  var pipeline = Pipeline<Int>.new(1)
  ann = pipeline.add_client()
  for item in 0..2 { pipeline.submit(ann, item, Demand {}, 5) }
  expect pipeline.start(:processor, 10) == 0
  expect pipeline.start(:processor, 50) is none
  expect pipeline.earliest_time() == 10

  expect pipeline.finish(:processor, 50) is none
  expect pipeline.start(:disk, 70) == 0
  expect pipeline.earliest_time() == 10

  expect pipeline.start(:processor, 80) is none
  expect pipeline.earliest_time() == 80
}

// The caller's clock may read anything at each step.
type Step = submit(u8) | start(Resource, u8) | finish(Resource) | pause | resume

test "whatever came before, the earliest time is accepted, and no earlier one" (steps: List<Step>) {
  var pipeline = Pipeline<Bake>.new(2), completed = List<Bake>(), submitted = 0
  ann = pipeline.add_client()
  for step in steps {
    match step {
      :submit(now) => {
        at = max(Int(now), pipeline.earliest_time())
        pipeline.submit(ann, Bake { seat: submitted }, Demand {}, at)
        submitted += 1
      }
      :start(resource, now) => _ = (pipeline.start(resource, now) is none) catch _ { continue }
      :finish(resource) => {
        done = pipeline.finish(resource, 1) catch _ { continue }
        if take done is some(last) { completed.push(take last.item) }
      }
      :pause => pipeline.pause(ann)
      :resume => pipeline.resume(ann)
    }
  }

  report = pipeline.report(ann)
  expect report.waiting + report.in_flight + completed.size == submitted
  expect Licenses.release never called

  earliest = pipeline.earliest_time()
  if earliest > 0 {
    early = Bake { seat: submitted }
    expect pipeline.submit(ann, early, Demand {}, earliest - 1) fails ClockWentBack { .. }
  }
}
