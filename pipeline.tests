import ./drfq { Usage }

test "an item passes through the resources in turn, and is then corrected" {
  var pipeline = Pipeline<Text>.new(3)
  ann = pipeline.add_client()
  pipeline.submit(ann, "bake", Demand { processor: 50 }, 2)
  expect pipeline.start(:disk, 5) is none
  expect pipeline.start(:processor, 5) == "bake"
  expect pipeline.start(:disk, 5) is none
  expect pipeline.finish(:processor, 4) is none
  expect pipeline.start(:graphics, 9) is none
  expect pipeline.start(:disk, 9) == "bake"
  expect pipeline.finish(:disk, 7) is none
  expect pipeline.start(:graphics, 16) == "bake"
  expect pipeline.report(ann).used == Usage { processor: 50 }

  actual = Demand { processor: 4, disk: 7, graphics: 1 }
  expect pipeline.finish(:graphics, 1) == Completed { client: ann, item: "bake", actual, waited: 3 }
  expect pipeline.report(ann).used == Usage { processor: 4, disk: 7, graphics: 1 }
}

test "a slow disk holds back admission" {
  var pipeline = Pipeline<Int>.new(2)
  ann = pipeline.add_client()
  for item in 0..3 { pipeline.submit(ann, item, Demand { disk: 9 }, 0) }
  for item in 0..2 {
    expect pipeline.start(:processor, 0) == item
    _ = pipeline.finish(:processor, 0)
  }

  expect pipeline.start(:processor, 0) is none
}

test "items that consume nothing take turns with the others" {
  var pipeline = Pipeline<Text>.new(each(1, 3)), order = ""
  (bo, ann) = (pipeline.add_client(), pipeline.add_client())
  for _ in 0..3 { pipeline.submit(bo, "b", Demand { disk: 2 }, 0) }
  for _ in 0..7 { pipeline.submit(ann, "a", Demand {}, 0) }
  for _ in 0..10 {
    for resource in Resource.all {
      ticks = if pipeline.start(resource, 0) == "b" and resource == :disk { 2 } else { 0 }
      if pipeline.finish(resource, ticks) is some(completed) { order.add(completed.item) }
    }
  }

  expect order == "baabaabaaa" and pipeline.report(ann).used == Usage {}
}

test "a resource that has no item can't finish" {
  var pipeline = Pipeline<Int>.new(1)
  resource = each(Resource.all)
  expect pipeline.finish(resource, 1) fails NotRunning { .. }
  expect "{NotRunning { resource: :disk }}" == "nothing is running on the disk resource"
}

test "each unit has its own item, and a free one takes the earliest that's ready" {
  var pipeline = Pipeline<Text>.new(3, Units { processor: 4, disk: 2 })
  ann = pipeline.add_client()
  for item in ["a", "b", "c", "d"] { pipeline.submit(ann, item, Demand {}, 0) }
  expect pipeline.start(:processor, 0) == "a"
  expect pipeline.start_unit(:processor, 0, 0) is none
  expect pipeline.start_unit(:processor, 3, 0) == "b"
  expect pipeline.start_unit(:processor, 1, 0) == "c"

  // The depth leaves this one idle.
  expect pipeline.start_unit(:processor, 2, 0) is none

  _ = pipeline.finish_unit(:processor, 1, 5)
  _ = pipeline.finish_unit(:processor, 3, 9)
  expect pipeline.start_unit(:disk, 1, 9) == "b"
  expect pipeline.start(:disk, 9) == "c"
  _ = pipeline.finish(:disk, 1)
  expect pipeline.start(:graphics, 10) == "c"
  expect pipeline.finish(:graphics, 2)?.actual == Demand { processor: 5, disk: 1, graphics: 2 }
}

test "a unit that doesn't exist is refused, and the clock isn't read" {
  var pipeline = Pipeline<Text>.new(1, Units { processor: 2 })
  pipeline.submit(pipeline.add_client(), "a", Demand {}, 0)
  unit = each(Int.min_value(), -1, 2, Int.max_value())
  expect pipeline.start_unit(:processor, unit, 99) fails UnknownUnit { resource: :processor, .. }
  expect pipeline.finish_unit(:processor, unit, 1) fails UnknownUnit { resource: :processor, .. }
  expect pipeline.start_unit(:processor, 1, 0) == "a"
  expect "{UnknownUnit { resource: :disk, unit: 2 }}" == "there's no disk unit 2"
}

test "a unit can't finish another's item" {
  var pipeline = Pipeline<Text>.new(1, Units { processor: 3 })
  pipeline.submit(pipeline.add_client(), "a", Demand {}, 0)
  expect pipeline.start_unit(:processor, 1, 0) == "a"
  expect pipeline.finish_unit(:processor, 2, 1) fails IdleUnit { resource: :processor, unit: 2 }
  expect pipeline.finish(:processor, 1) fails NotRunning { resource: :processor }
  expect pipeline.finish_unit(:processor, 1, 1) is none
  expect "{IdleUnit { resource: :disk, unit: 1 }}" == "nothing is running on disk unit 1"
}

test "an item that skips the rest comes out of its processor, ahead of an earlier one" {
  var pipeline = Pipeline<Text>.new(4, Units { processor: 2 })
  ann = pipeline.add_client()
  pipeline.submit(ann, "a", Demand { processor: 10 }, 0)
  pipeline.submit(ann, "b", Demand { processor: 10 }, 0, Skips { disk: true, graphics: true })
  expect pipeline.start_unit(:processor, 0, 0) == "a"
  expect pipeline.start_unit(:processor, 0, 0) is none
  expect pipeline.start_unit(:processor, 1, 0) == "b"
  expect pipeline.start_unit(:processor, 2, 0) fails UnknownUnit { resource: :processor, unit: 2 }
  expect pipeline.finish_unit(:disk, 0, 1) fails IdleUnit { resource: :disk, unit: 0 }
  expect pipeline.finish_unit(:processor, 1, 7)
    == Completed { client: ann, item: "b", actual: Demand { processor: 7 }, waited: 0 }

  report = pipeline.report(ann)
  expect report.completed == 1 and report.in_flight == 1 and report.used == Usage { processor: 17 }
  expect pipeline.start_unit(:disk, 0, 7) is none
  expect pipeline.finish_unit(:processor, 0, 10) is none
  expect pipeline.start_unit(:disk, 0, 10) == "a"
}

test "ticks that are estimated for a skipped resource are just a wrong estimate" {
  var pipeline = Pipeline<Text>.new(1)
  ann = pipeline.add_client()
  pipeline.submit(ann, "a", Demand { processor: 1, disk: 99 }, 0, Skips { disk: true })
  expect pipeline.start(:processor, 0) == "a"
  expect pipeline.finish(:processor, 1) is none
  expect pipeline.report(ann).used == Usage { processor: 1, disk: 99 }
  expect pipeline.start(:disk, 1) is none
  expect pipeline.start(:graphics, 1) == "a"
  expect pipeline.finish(:graphics, 7)?.item == "a"
  expect pipeline.report(ann).used == Usage { processor: 1, graphics: 7 }
}

test "a paused client's item in flight goes on, and its next is held" {
  var pipeline = Pipeline<Text>.new(4, Units { processor: 2 })
  ann = pipeline.add_client()
  for name in ["a", "b"] {
    pipeline.submit(ann, name, Demand { processor: 10, disk: 10, graphics: 10 }, 0)
  }

  expect pipeline.start_unit(:processor, 0, 0) == "a"
  pipeline.pause(ann)
  expect pipeline.is_paused(ann)
  expect pipeline.start_unit(:processor, 1, 0) is none

  expect pipeline.finish(:processor, 7) is none
  expect pipeline.start(:disk, 0) == "a"
  expect pipeline.finish(:disk, 8) is none
  expect pipeline.start(:graphics, 0) == "a"
  expect pipeline.finish(:graphics, 9)?.item == "a"
  report = pipeline.report(ann)
  expect report.completed == 1 and report.waiting == 1
  expect report.used == Usage { processor: 7, disk: 8, graphics: 9 }

  pipeline.resume(ann)
  expect not pipeline.is_paused(ann)
  expect pipeline.start_unit(:processor, 1, 0) == "b"
}

type Step = start(Resource) | finish(Resource, u8)

// What the test has seen of one resource. An item is its client's index and its own number.
data Seen { started: List<(Size, Int)> = [], finished: Size = 0, consumed: [Int; 2] = [0, 0] }

fn take_step(edit pipeline: Pipeline<(Size, Int)>, edit seen: [Seen], step: Step) {
  match step {
    :start(resource) => {
      at = Int(resource)
      is_free = seen[at].finished == seen[at].started.size
      is_ready = if at == 0 {
        pipeline.scheduler.waiting > 0 and seen[0].finished - seen[2].finished < 3
      } else {
        seen[at - 1].finished > seen[at].finished
      }

      if pipeline.start(resource, 0) is some(item) {
        expect is_free and is_ready
        seen[at].started.push(item)
      } else {
        expect not (is_free and is_ready)
      }
    }
    :finish(resource, ticks) => {
      edit stage = seen[Int(resource)]
      if stage.started.get(stage.finished) is some(item) {
        completed = pipeline.finish(resource, ticks)
        expect completed?.item == if resource == :graphics { some(item) } else { none }
        stage.consumed[item.0] += ticks
        stage.finished += 1
      } else {
        expect pipeline.finish(resource, ticks) fails NotRunning { .. }
      }
    }
  }
}

test "however the resources interleave, order is kept and use is exact" (
  owners: List<Bool>,
  steps: List<Step>,
) {
  var pipeline = Pipeline<(Size, Int)>.new(3), seen = List.filled(3, Seen {})
  ids = [pipeline.add_client(), pipeline.add_client(Weights.all(2))]
  items = List.filled_by(owners.size, number => (Size(Int(owners[number])), number))
  for item in items {
    pipeline.submit(ids[item.0], item, Demand { disk: item.1 % 7 }, 0)
  }

  for step in steps { take_step(edit pipeline, edit seen, step) }
  for _ in items {
    for resource in Resource.all {
      take_step(edit pipeline, edit seen, :start(resource))
      take_step(edit pipeline, edit seen, :finish(resource, 5))
    }
  }

  expect seen.all(stage => stage.started == seen[0].started and stage.finished == items.size)
  for client, id in ids {
    expect seen[0].started.filter(item => item.0 == client)
      == items.filter(item => item.0 == client)
    expect pipeline.report(id).used == Usage {
      processor: seen[0].consumed[client],
      disk: seen[1].consumed[client],
      graphics: seen[2].consumed[client],
    }
  }
}
