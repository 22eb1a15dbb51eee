// An outline to look for. Its profiles are shared by all of its matches, of which a ranking may
// have thousands.

import ./profile { Profile }

pub type Query {
  pub readonly direct: Frozen<Profile>,
  pub readonly image: Frozen<Profile>?,  // There's one only if mirroring was asked for.
  pub readonly margin: F64,              // The image has to be closer by more than this.
}
  claim if @image is some(image) { identical(image.value, @direct.value.mirrored()) }

pub fn Query.new(take outline: Profile, try_mirror: Bool, margin: F64) -> Query {
  claim if not try_mirror { Profile.mirrored never called }
  claim identical(result.direct.value, outline) and result.tries_mirror() == try_mirror
  claim identical(result.margin, margin)

  image: Frozen<Profile>? = if try_mirror { Frozen.of(outline.mirrored()) } else { none }
  Query { direct: Frozen.of(outline), image, margin }
}

pub spec fn Query.tries_mirror(self) -> Bool { @image is not none }
