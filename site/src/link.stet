// Packs a design into the part of a link that follows the "#", which no server is sent.
import codec
import json
import ./design { Design }

const prefix = "hat/"

pub fn fragment_for(design: Design) -> Text { prefix + codec.base64_url(json.encode(design)) }

pub fn is_hat(fragment: Str) -> Bool { fragment.starts_with(prefix) }

pub fn design_in(fragment: Str) -> Design? {
  bytes = try codec.from_base64_exact(try fragment.strip_prefix(prefix), codec.base64_url_safe)
  json.try_decode<Design>(try bytes.utf8())
}
