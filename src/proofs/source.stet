part of source

pub proof fn fits_later(source: Source, catalog: Catalog, now: Int, later: Int) {
  require source.fits(catalog, now) and now <= later

  claim source.fits(catalog, later)

  // Its count only rises with its age.
  schedule.count_never_falls(
    catalog.recipes[source.recipe].schedule,
    source.age_at(now),
    source.age_at(later),
  )
}

pub proof fn same_to_come(a: [Source], b: [Source], catalog: Catalog, end: Int) {
  require a.size == b.size and every i in 0..a.size {
    a[i].count_at(catalog, end) - a[i].next == b[i].count_at(catalog, end) - b[i].next
  }

  claim to_come(a, catalog, end) == to_come(b, catalog, end)
}
