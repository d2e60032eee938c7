// Four artists share a baking server. Each has more work than it can do, so the scheduler decides
// who gets what.
import drfq { Demand, Report, Weights }
import unicode
import drfq/replay { Job }

data Artist { name: Str, arrives_at: drfq.Time = 0, estimate: Demand, actual: Demand }

const lighting = Demand { processor: 40, disk: 5, graphics: 5 }
const packing = Demand { processor: 2, disk: 20, graphics: 2 }
const shading = Demand { processor: 10, disk: 10, graphics: 80 }

const artists = [
  Artist { name: "Ann", estimate: lighting, actual: lighting },
  Artist { name: "Bo", estimate: packing, actual: packing },
  Artist { name: "Cy", estimate: Demand { graphics: 20 }, actual: shading },
  Artist { name: "Di", arrives_at: 30_000, estimate: lighting, actual: lighting },
]

fn print_reports(reports: [Report]) {
  var rows: List<List<Text>> = [
    ["artist", "items", "processor", "disk", "graphics", "bottleneck", "longest wait"],
  ]

  for at, report in reports {
    rows.push([
      artists[at].name,
      "{report.completed}",
      "{report.used.processor}",
      "{report.used.disk}",
      "{report.used.graphics}",
      report.bottleneck?.name else "none",
      "{report.longest_wait}",
    ])
  }

  Console.print(unicode.format_table(rows, [:left, :right, :right, :right, :right, :left, :right]))
}

fn main() {
  var jobs = List<Job>()
  for client, artist in artists {
    job = Job {
      client,
      arrives_at: artist.arrives_at,
      estimate: artist.estimate,
      actual: artist.actual,
    }

    jobs.grow_by(2000, job)
  }

  clients = List.filled(artists.size, Weights {})
  Console.print("By tick 30,000, each has had the same time on their own bottleneck,")
  Console.print("though Cy's estimates are a quarter of the truth.")
  print_reports(replay.run(clients, jobs, depth: 8, until: 29_999).reports)

  Console.print("Di joins then. By tick 60,000 all four have gained the same, with no catching up.")
  print_reports(replay.run(clients, jobs, depth: 8, until: 59_999).reports)
}
