part of effect

pub proof fn whole_tick_is_counted(
  before: Effect,
  begun: Effect,
  after: Effect,
  catalog: Catalog,
  start: Int,
) {
  require identical(begun.sources, before.sources) and identical(begun.particles, before.particles)
  require begun.report == before.report and before.report.born == 0 and before.report.skipped == 0
  require before.is_up_to(catalog, start)
  require after.follows(begun, catalog) and after.is_up_to(catalog, after.tick_end())

  claim before.is_counted_in(after.report, catalog, start, after.tick_end())
}

pub proof fn fits_later(effect: Effect, catalog: Catalog, now: Int, later: Int) {
  require effect.fits(catalog, now) and now <= later

  claim effect.fits(catalog, later)

  prove every each in effect.sources { each.fits(catalog, later) } by {
    source.fits_later(each, catalog, now, later)
  }
}
