// The plain version of a picture's blur, down the columns and then along the rows, and what it
// leaves as it was. None of this runs.

part of plane

// The pixels as they were before the blur.
pub spec data Picture { pixels: List<u8>, layout: Layout, softness: u8 }

pub spec fn Picture.has(self, site: Site) -> Bool {
  @layout.left <= site.x < @layout.left + @layout.width and 0 <= site.y < @layout.height
}

pub spec fn Picture.byte(self, site: Site) -> u8 {
  opaque

  @pixels.get(site.y * @layout.stride + 4 * site.x + site.channel) else 0
}

// One channel of a column.
pub spec fn Picture.column(self, x: Int, channel: Int) -> Line {
  opaque

  Line.mirrored(range_list(0, @layout.height).map(y => @byte(Site { x, y, channel })))
}

// A byte after the blur down the columns.
pub spec fn Picture.half_blurred(self, x: Int, y: Int, channel: Int) -> u8 {
  opaque

  @column(x, channel).blurred(@softness).at(y)
}

// One channel of a row, after the blur down the columns.
pub spec fn Picture.row(self, y: Int, channel: Int) -> Line {
  opaque

  Line.mirrored(range_list(0, @layout.width).map(i => @half_blurred(@layout.left + i, y, channel)))
}

// The plain version: a byte after the blur down the columns, and then along the rows.
pub spec fn Picture.blurred(self, site: Site) -> u8 {
  opaque

  @row(site.y, site.channel).blurred(@softness).at(site.x - @layout.left)
}

pub spec fn Picture.blurred_pixel(self, x: Int, y: Int) -> Pixel {
  Pixel {
    red: @blurred(Site { x, y, channel: 0 }),
    green: @blurred(Site { x, y, channel: 1 }),
    blue: @blurred(Site { x, y, channel: 2 }),
    alpha: @blurred(Site { x, y, channel: 3 }),
  }
}

// With a softness of 0, the plain version changes nothing.
pub proof fn sharp_is_unchanged(picture: Picture, site: Site) {
  claim if picture.softness == 0 and picture.has(site) {
    picture.blurred(site) == picture.byte(site)
  } by {
    (row, column) = (picture.row(site.y, site.channel), picture.column(site.x, site.channel))
    lines.sharp_is_unchanged(row, site.x - picture.layout.left)
    prove row.at(site.x - picture.layout.left) == picture.half_blurred(site.x, site.y, site.channel)

    lines.sharp_is_unchanged(column, site.y)
  }
}

// If one channel is the same all over the picture, the plain version leaves it so.
pub proof fn flat_is_unchanged(picture: Picture, site: Site, value: u8) {
  spec layout = picture.layout

  require every x in layout.left..layout.left + layout.width {
    every y in 0..layout.height { picture.byte(Site { x, y, channel: site.channel }) == value }
  }

  claim picture.blurred(site) == value

  prove every x in layout.left..layout.left + layout.width {
    picture.half_blurred(x, site.y, site.channel) == value
  } by {
    lines.mirror_keeps_flat(picture.column(x, site.channel), picture.softness, value, site.y)
  }

  lines.mirror_keeps_flat(
    picture.row(site.y, site.channel),
    picture.softness,
    value,
    site.x - layout.left,
  )
}

// Whether a channel is nowhere brighter than the alpha.
pub spec fn Picture.is_premultiplied(self, channel: Int) -> Bool {
  every x in @layout.left..@layout.left + @layout.width {
    every y in 0..@layout.height {
      @byte(Site { x, y, channel }) <= @byte(Site { x, y, channel: 3 })
    }
  }
}

pub proof fn stays_premultiplied(picture: Picture, site: Site) {
  spec layout = picture.layout

  require picture.is_premultiplied(site.channel)

  claim picture.blurred(site) <= picture.blurred(Site { ..site, channel: 3 })

  softness = picture.softness
  prove every x in layout.left..layout.left + layout.width {
    picture.half_blurred(x, site.y, site.channel) <= picture.half_blurred(x, site.y, 3)
  } by {
    hills.blur_keeps_order(picture.column(x, site.channel), picture.column(x, 3), softness, site.y)
  }

  (colors, alphas) = (picture.row(site.y, site.channel), picture.row(site.y, 3))
  hills.blur_keeps_order(colors, alphas, softness, site.x - layout.left)
}

// Whether a channel is everywhere the same as red.
pub spec fn Picture.matches_red(self, channel: Int) -> Bool {
  every x in @layout.left..@layout.left + @layout.width {
    every y in 0..@layout.height {
      @byte(Site { x, y, channel }) == @byte(Site { x, y, channel: 0 })
    }
  }
}

pub proof fn still_matches_red(picture: Picture, site: Site) {
  spec layout = picture.layout

  require picture.matches_red(site.channel)

  claim picture.blurred(site) == picture.blurred(Site { ..site, channel: 0 })

  prove every x in layout.left..layout.left + layout.width {
    picture.half_blurred(x, site.y, site.channel) == picture.half_blurred(x, site.y, 0)
  } by {
    prove picture.column(x, site.channel) == picture.column(x, 0)
  }

  prove picture.row(site.y, site.channel) == picture.row(site.y, 0)
}
