// Takes a basin file as far as its plan, for the tests of what prints or draws one.
import ./basin { Basin }
import ./basin_files { Given }
import ./forecast { Forecast }
import ./plan { Plan }
import ./terms { Terms }

pub data Prepared { site: Basin, zones: List<Forecast>, planned: Plan }

pub fn prepare(given: Given) -> Prepared {
  site = basin.parse(given.source()) catch e { panic("the basin is refused: {e.message}") }
  zones = forecast.of_each_zone(site) catch e { panic("the basin is refused: {e.message}") }
  Prepared { site, zones, planned: plan.make(zones, Terms.of(site), site.margin) }
}
