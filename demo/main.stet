// Samples a made-up day of requests to two servers, in each of the package's ways.
import random
import reservoir { Stratified, Uniform, Weighted }

data Request { id: Int, region: Text, milliseconds: Int }

const requests_per_server = 100_000

// Stands for reading one line of a log. One request in 100 is slow, and few come from the islands.
fn request_at(id: Int) -> Request {
  var rng = random.stream(1, id)
  region = match rng.below(10_000) {
    0 => "islands"
    1..=2999 => "south"
    else => "north"
  }

  milliseconds = if rng.chance(0.01) { rng.between(2000, 9000) } else { rng.between(5, 50) }
  Request { id, region, milliseconds }
}

// Samples a server's log, and reads only the requests that are picked.
fn typical_requests(server: Int, edit rng: random.Rng) -> Uniform<Request> {
  var sampler = Uniform<Request>.new(5)
  loop {
    sampler.skip(min(sampler.items_to_skip(), requests_per_server - sampler.seen))
    if sampler.seen == requests_per_server { return sampler }
    sampler.offer(request_at(server * requests_per_server + sampler.seen), edit rng)
  }
}

fn print_requests(title: Str, requests: [Request]) {
  Console.print(title)
  for request in requests {
    Console.print("  #{request.id} from the {request.region} took {request.milliseconds} ms")
  }
}

fn main() {
  // For another sample on each run, seed this with Random.bytes(8).load_le64(0).
  var rng = random.new(2)

  var typical = typical_requests(0, edit rng)
  typical.merge(typical_requests(1, edit rng), edit rng)
  print_requests("Typical of all {typical.seen.with_commas()} requests:", typical.items())

  var by_time = Weighted<Request>.new(5), by_region = Stratified<Text, Request>.new(2)
  for id in 0..2 * requests_per_server {
    request = request_at(id)
    by_time.offer(request, F64(request.milliseconds), edit rng)
    by_region.offer(request.region, request, edit rng)
  }

  print_requests("Where the time went:", by_time.items())
  for region, sampler in by_region.groups {
    print_requests("Of {sampler.seen.with_commas()} from the {region}:", sampler.items())
  }
}
