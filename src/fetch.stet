// Reads a file in steps: plan the read, fetch each node's reply, and assemble the replies.
part of cluster

// Translates a read into a request for each node. The plan stops at the end of the file.
pub fn Cluster.plan_read(self, name: Str, offset: Offset, size: Offset) -> Plan fails Problem {
  claim succeeds == @files.has(name)
  claim if succeeds {
    @files[name].is_planned_by(result)
      and result.file_name == name
      and result.span.start == offset
      and result.span.size() == min(size, max(@files[name].size - offset, 0))
  }

  var plan = @file(name).plan_read(offset, size)
  plan.file_name = name
  plan
}

// Has a node answer one request of a plan. It only reads the cluster, so a plan's requests can be
// fetched at the same time. A stale request fails as that even if its node is down, since a new
// plan may not need the node. A request is only for the cluster that planned it.
pub fn Cluster.fetch(self, request: Request) -> Reply fails Problem {
  claim if request.node < @nodes.size and @is_request_stale(request) { fails :stale_request }
  claim if @is_down(request.node) and not @is_request_stale(request) {
    fails :unavailable(request.node)
  }

  claim succeeds
    == (request.node < @nodes.size
      and not @is_down(request.node)
      and not @is_request_stale(request))

  claim if succeeds {
    result.extents == request.extents and result.holes == request.holes and @has_just_given(result)
  }

  // It blames a node only if that's down, and the file still has each of these bytes there.
  claim if fails :unavailable(blamed) {
    @is_down(blamed)
      and @files.get(request.file_name) is some(file)
      and every extent in request.extents {
        every at: Offset {
          if extent.find(at) is not none { at < file.size and file.locate(at)?.node == blamed }
        }
      }
  }

  // Each byte of the reply is inside the file, and is what the file holds there.
  claim if succeeds {
    every at: Offset {
      every byte: u8 {
        if result.gives(byte, at) {
          at < (@files.get(request.file_name)?.size else 0)
            and byte == (@byte_at(request.file_name, at) else 0)
        }
      }
    }
  }

  @check_exists(request.node)
  if @is_request_stale(request) { fail :stale_request }
  node = @nodes[request.node]
  if node.state is :down { fail :unavailable(request.node) }

  var bytes = List.filled(request.size(), u8(0)), done = 0
  for turn, extent in request.extents {
    invariant done == size_before(turn, request.extents)
    invariant every earlier in 0..turn {
      size_before(earlier, request.extents) + request.extents[earlier].span.size() <= done
        and @has_packed(request.extents[earlier], size_before(earlier, request.extents), bytes)
    }

    size = extent.span.size()
    node.object(extent.object).read_into(extent.span.start, edit bytes[done..][..size])
    done += size
  }

  Reply(request, @version, bytes)
}

// Puts the replies to a plan's requests, in any order, together as the bytes that its file has now.
// It fails if the plan or one of the replies is stale. The plan has to be checked here as well as
// in fetch, since one that's all holes has nothing to fetch.
pub fn Cluster.assemble(self, plan: Plan, replies: [Reply]) -> List<u8>
    fails Problem | WrongReplies {
  // It refuses a plan that asks for bytes past the file's end.
  claim if @files.get(plan.file_name) is some(file)
      and plan.span.end > max(file.size, plan.span.start) {
    fails Problem.stale_request
  }

  file = @files.get(plan.file_name) else fail Problem.stale_request
  if is_plan_stale(plan, file) { fail Problem.stale_request }
  for reply in replies {
    if is_reply_stale(reply, file) { fail Problem.stale_request }
  }

  plan.join(replies)
}
