// The first screen, which shows the pass.
import ../../src/pass
import ./layout { Shell }

view PassScreen() at "/" in Shell {
  live pass = await Server.pass.description()

  <title>{@pass.name}</title>
  <header>
    <hgroup>
      <h1>{@pass.name}</h1>
      <p>"{@pass.start.name} to {@pass.end.name}, {@pass.road().label()}"</p>
    </hgroup>
  </header>
}
