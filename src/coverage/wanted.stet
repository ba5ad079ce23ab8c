// What a replica wants: the regions that are queued, and those that are followed.
part of coverage

// What a fetch of this part of the table has to ask the master for.
pub fn Coverage.to_fetch(self, part: Region, now: Moment) -> List<Region> {
  claim every row: Row {
    (times_in(result, row) > 0)
      == (part.has(row) and (@has_queued(row) or @follows(row)) and not @holds(row, now))
  }

  claim if is_disjoint(@queue) { is_disjoint(result) }

  wanted = planner.union(planner.clip(@queue, part), planner.clip(@followed, part))
  planner.subtract(wanted, @held(now))
}

pub fn Coverage.enqueue(edit self, regions: [Region]) {
  claim every row: Row {
    @has_queued(row) == ((old self).has_queued(row) or times_in(regions, row) > 0)
  }

  claim identical(@downloads, old @downloads)

  @queue = planner.union(@queue, regions)
}

pub fn Coverage.cancel(edit self, unwanted: Region) {
  claim every row: Row {
    @has_queued(row) == ((old self).has_queued(row) and not unwanted.has(row))
  }

  claim identical(@downloads, old @downloads)

  @queue = planner.subtract(@queue, [unwanted])
}

pub fn Coverage.follow(edit self, wanted: Region) {
  claim every row: Row {
    @follows(row) == ((old self).follows(row) or wanted.has(row))
  }

  claim identical(@downloads, old @downloads) and identical(@queue, old @queue)

  if not wanted.is_empty() { @followed = planner.union(@followed, [wanted]) }
}

pub fn Coverage.unfollow(edit self, unwanted: Region) {
  claim every row: Row {
    @follows(row) == ((old self).follows(row) and not unwanted.has(row))
  }

  claim identical(@downloads, old @downloads) and identical(@queue, old @queue)

  @followed = planner.subtract(@followed, [unwanted])
}

// ## Terms for claims
pub spec fn Coverage.has_queued(self, row: [Value]) -> Bool { times_in(@queue, row) > 0 }

pub spec fn Coverage.follows(self, row: [Value]) -> Bool { times_in(@followed, row) > 0 }

spec fn is_disjoint(regions: [Region]) -> Bool {
  every row: Row { times_in(regions, row) <= 1 }
}
