// Reads a file in one call.
part of cluster

// Returns size bytes from an offset on, or fewer if the file ends first. It fails if any of them
// is on a node that's down, even one that was never written, since only that node would know.
pub fn Cluster.read(self, name: Str, offset: Offset, size: Offset) -> List<u8> fails Problem {
  claim succeeds == (@files.has(name) and @is_readable(@files[name], offset, size))
  claim if succeeds {
    result.size == min(size, max(@files[name].size - offset, 0))
      and every i, byte in result { byte == (@byte_at(name, offset + i) else 0) }
  }

  file = @file(name)
  plan = file.plan_read(offset, size)
  @check_available(plan)
  var out = List.filled(plan.span.size(), u8(0))
  gather(@nodes, plan, edit out, proof_only(file))
  out
}

// Fills out from an offset on, and returns how many bytes it read, which is fewer than out's size
// only if the file ends first. It fails as read does, and then leaves out as it was.
pub fn Cluster.read_into(self, name: Str, offset: Offset, edit out: [u8]) -> Offset fails Problem {
  claim succeeds == (@files.has(name) and @is_readable(@files[name], offset, out.size))
  claim if fails { out == old out }
  claim if succeeds {
    result == min(out.size, max(@files[name].size - offset, 0)) and every i, byte in out {
      byte == if i < result { @byte_at(name, offset + i) else 0 } else { (old out)[i] }
    }
  }

  file = @file(name)
  plan = file.plan_read(offset, out.size)
  @check_available(plan)
  gather(@nodes, plan, edit out[..plan.span.size()], proof_only(file))
  plan.span.size()
}

spec fn Cluster.is_readable(self, file: File, start: Offset, size: Int) -> Bool {
  @are_available(file, start, min(start + size, file.size))
}
