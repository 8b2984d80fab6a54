// Three small machines keep a note and a film, while one gets crowded and another is switched off.
import parallel
import stripes { Cluster, Layout, kib, mib }

fn print_file(cluster: Cluster, name: Str) {
  file = cluster.files[name]
  Console.print("{name}, {file.size.with_commas()} bytes")
  for index, stretch in file.layout.stretches.value {
    placement = file.placements[index] else continue
    Console.print("  from {stretch.start / mib} MiB: nodes {placement.nodes}")
  }
}

fn print_nodes(cluster: Cluster) {
  for id, node in cluster.nodes {
    bar = "#".repeat(node.used * 20 / node.capacity).pad_end(20, '.')
    Console.print("  node {id} [{bar}] {node.used / kib} of {node.capacity / kib} KiB")
  }
}

fn main() {
  var cluster = Cluster([48 * mib, 48 * mib, 16 * mib])
  cluster.create("note", Layout.standard())
  cluster.write("note", 0, "Buy a fourth machine.")
  print_file(cluster, "note")

  film = List.filled(40 * mib, u8('f'))
  cluster.create("film", Layout.standard())
  cluster.write("film", 0, film)
  print_file(cluster, "film")
  print_nodes(cluster)

  Console.print("\nReading the film from all three at once:")
  plan = cluster.plan_read("film", 0, film.size)
  for request in plan.requests() {
    extents = request.extents.size.with_noun("extent", "extents")
    Console.print("  node {request.node} is asked for {request.size() / kib} KiB in {extents}")
  }

  replies = parallel.map(plan.requests(), request => cluster.fetch(request))
  Console.print("  it's intact: {cluster.assemble(plan, replies) == film}")

  Console.print("\nWith node 2 switched off:")
  cluster.set_state(2, :down)
  Console.print("  note: {cluster.read("note", 0, 100).utf8_lossy()}")
  _ = cluster.read("film", 0, film.size) catch problem { Console.print("  film: {problem}") }
  cluster.set_state(2, :up)

  Console.print("\nNode 2 is back, and the fullest. Moving {cluster.relieve(2, 4 * mib)} off it:")
  print_file(cluster, "film")
  print_nodes(cluster)
  Console.print("  it's intact: {cluster.read("film", 0, film.size) == film}")
}
