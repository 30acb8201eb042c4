import ./art/route
import ./art/scene { Scene }
import ./art/site { sites_near }
import ./rules/road { deal }
import ./rules/trip { Trip, exposures }
import ./views/windshield { Windshield }

view Page() {
  position = route.choosing_point(0)
  sites = sites_near(position, deal(66), Trip(deal(66)))

  <main class="stage">
    <Windshield shown={Scene { position, sites, film: exposures }} label="A desert highway"/>
  </main>
}
