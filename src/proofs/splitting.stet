// Carries what's proved of the cores that count back to the cores that were given.

part of splitting

// Whether nothing before `at` has to share its page.
spec fn can_begin_page(shapes: [Shape], at: Int, limit: Int) -> Bool {
  every top in 0..at { not binds(shapes, top, at, limit) }
}

spec fn are_page_starts(shapes: [Shape], limit: Int, counted: [Run]) -> Bool {
  every j, core in counted {
    core.start < shapes.size
      and can_begin_page(shapes, core.start, limit)
      and every i in 0..j { counted[i].start < core.start }
  }
}

// Whether each core begins with one of `counted`, which ends where the earliest such core does.
spec fn account_for_cores(shapes: [Shape], limit: Int, counted: [Run], cores: [Run]) -> Bool {
  every i, core in cores {
    any own in counted {
      binds(shapes, own.start, core.start, limit)
        and (own.end == core.end or (i > 0 and own.start <= cores[i - 1].start))
    }
  }
}

proof fn page_suits_cores(shapes: [Shape], page: Run, limit: Int, cores: [Run], counted: [Run]) {
  require can_begin_page(shapes, page.start, limit)
  require are_in_order(cores, shapes.size), account_for_cores(shapes, limit, counted, cores)
  require every a in counted {
    every b in counted { not (page.start <= a.start < b.start < page.end) }
  }

  require every own in counted {
    if page.start < own.start < page.end { own.end <= page.end }
  }

  claim keeps_cores_apart(shapes, page, limit, cores)
  claim pushes_no_core_along(shapes, page, limit, cores)
}
