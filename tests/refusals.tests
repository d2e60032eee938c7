// A caller that asks for the earliest time before it submits never loses an item.
import drfq { ClockWentBack, Demand, Scheduler }
import drfq/pipeline { Pipeline }

port Licenses { release(seat: Int) }

// It can't be copied, and dropping it gives up its seat.
unique type Bake { seat: Int } cleanup Licenses.release(seat)

test "an item that's too early for a scheduler can be submitted later" {
  var scheduler = Scheduler<Bake>.new(1)
  ann = scheduler.add_client()
  expect scheduler.admit(100) is none

  bake = Bake { seat: 7 }
  expect scheduler.earliest_time() == 100
  scheduler.submit(ann, bake, Demand {}, max(99, scheduler.earliest_time()))
  admitted = scheduler.admit(100) else panic("there's work and room")
  expect Licenses.release never called
  expect admitted.0.seat == 7
}

test "an item that's too early for a pipeline can be submitted later" {
  var pipeline = Pipeline<Bake>.new(1)
  ann = pipeline.add_client()
  expect pipeline.start(:processor, 100) is none

  bake = Bake { seat: 7 }
  expect pipeline.earliest_time() == 100
  pipeline.submit(ann, bake, Demand {}, max(99, pipeline.earliest_time()))
  expect pipeline.start(:processor, 100)?.seat == 7
  expect Licenses.release never called
}

test "a refused item is dropped" {
  var scheduler = Scheduler<Bake>.new(1)
  ann = scheduler.add_client()
  expect scheduler.admit(100) is none
  expect scheduler.submit(ann, Bake { seat: 7 }, Demand {}, 99) fails ClockWentBack { .. }
  expect Licenses.release.calls.size == 1
}
