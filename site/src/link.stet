// What a link holds, and how that's written after the # of an address, which no server is sent.
import codec
import json { Json }
import ./cannon { Swing }
import ./design { Aims, Design }
import ./world { ticks_per_second }

// The most play that a link's roll and shot may take between them.
pub const longest_win = 120 * ticks_per_second

const prefix = "puzzle="

// `aims` and `shot` are the maker's win, or so the link says.
pub data Link { design: Design, aims: Aims, shot: Swing }
pub Link is Json

// Base64 leaves nothing of a title for a browser or a chat app to trip over.
pub fn Link.fragment(self) -> Text {
  claim read(result) == self

  prefix + codec.base64_url(json.encode(self))
}

pub fn read(fragment: Str) -> Link? {
  bytes = try codec.from_base64(try fragment.strip_prefix(prefix))
  json.try_decode<Link>(try bytes.utf8())
}
