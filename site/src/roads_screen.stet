// The district's roads.
import ../../src/corners
import ./layout { Shell }

view RoadsScreen() at "/" in Shell {
  live listed = await Server.corners.list()

  <h1>"Roads"</h1>
  <ul class="list">
    for it in @listed { <li>{it.name}</li> }
  </ul>
}
