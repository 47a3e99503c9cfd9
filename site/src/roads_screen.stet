// The district's roads.
import ../../src/road_map
import ./layout { Shell }

view RoadsScreen() at "/" in Shell {
  live listed = await Server.road_map.whole()

  <h1>"Roads"</h1>
  <ul class="list">
    for it in @listed.corners { <li>{it.name}</li> }
  </ul>
}
