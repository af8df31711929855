// The first screen.
import ./layout { Heading }
import ./shell { Shell }

view SubjectsScreen() at "/" in Shell {
  <Heading title="Who can still teach this?" about="Every subject in the archive."/>
}
