// A seat at the game for a scripted player. The game's state is private to this file, so a script
// can only press keys and read the screen.
import ../app { App }
import ../grid { Heading, Point }
import ../parish { Parish }
import ./games
import ./screen

pub type Player { state: App, corners: [Point; 12], pub readonly screen: Text = "" }

// A key was refused for want of daylight.
pub data Dusk {}

pub fn Player.new(number: Int) -> Player {
  state = App { ..games.playing(number), scheme: :letters }
  Player { state, corners: Parish.generate(number).villa.corners() }
}

pub fn Player.press(edit self, keys: Str) {
  @screen = screen.type_keys(edit @state, keys).text()
  expect not @screen.contains("parish boundary")
  if @screen.contains("isn't enough daylight") { fail Dusk {} }
}

// What's between two phrases on the screen, if the first is there.
pub fn Player.read_between(self, before: Str, after: Str) -> Text? {
  (try @screen.cut_text(before).1).cut_text(after).0
}

// Anyone can keep track of this by counting paces.
pub fn Player.at(self) -> Point { @state.game.at }

// The one thing that the script doesn't work out for itself: if this corner of the plan shows from
// here, the way to it from the crosshair.
pub fn Player.spot_corner(self, corner: Int) -> Point? {
  if @state.game.visible_mark(@corners[corner]) is none { return none }
  @corners[corner].minus(@state.crosshair)
}

pub fn key_for(heading: Heading) -> Str { ["k", "l", "j", "h"][Int(heading)] }
