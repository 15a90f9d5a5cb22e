// The first screen, for everyone.
import ./layout { Shell }

view HomeScreen() at "/" in Shell {
  <title>"Your days"</title>
  <h1>"Your days"</h1>
}
