// The first screen, which has each clock that the user may see.
import ../../src/board
import ./layout { Shell }

view BoardScreen() at "/" in Shell {
  live clocks = await Server.board.list()

  <h1>"The clocks"</h1>
  <ul class="list">
    for clock in @clocks { <li>{clock.details.title()}</li> }
  </ul>
}
