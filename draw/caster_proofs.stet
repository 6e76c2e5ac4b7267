// What a caster holds, and how far it has got. None of this runs.

part of caster

spec fn Caster.is_ready(self) -> Bool {
  @silhouette.is_plain()
    and @has_strengths()
    and @shadow.color.alpha > 0
    and @shadow.kind().may_draw_on(@card, @silhouette.columns, @silhouette.rows)
    and 0 <= @silhouette.columns.start
    and 4 * @silhouette.columns.end <= @stride
}

// Whether the silhouette is the shadow's, in each tile that starts at a wanted pixel.
spec fn Caster.has_strengths(self) -> Bool {
  opaque

  (columns, rows) = (@silhouette.columns, @silhouette.rows)
  every x in columns.start..columns.end + row_pixels - 1, y in rows.start..rows.end {
    @silhouette.strength(x, y) == @shadow.blurred_shape(@card, x, y)
  }
}

// Whether `band` holds the whole of the given rows, and the silhouette has those.
spec fn Caster.has_band(self, band: [u8], rows: Span) -> Bool {
  band.size == rows.size() * @stride and @silhouette.rows.holds(rows)
}

spec fn Caster.are_row_starts(self, starts: RowStarts, rows: Span) -> Bool {
  0 < rows.size() <= row_pixels
    and every i in 0..rows.size() { starts[i] == @silhouette.row_start(rows.start + i) }
}

// Whether the first `size` bytes are shaded from column `left` to `right`, and the rest untouched.
// They start at row `top`.
spec fn Caster.has_shaded(
  self,
  before: [u8],
  after: [u8],
  size: Int,
  top: Int,
  left: Int,
  right: Int,
) -> Bool {
  before.size == after.size and every j in 0..after.size {
    site = site_of(j, @stride, top)
    after[j]
      == if j < size and left <= site.x < right {
        shaded(@shadow, @card, @edge, site, before[j])
      } else {
        before[j]
      }
  }
}

spec fn Caster.shaded_if_wanted(self, site: Site, under: u8) -> u8 {
  is_wanted = @silhouette.columns.start <= site.x < @silhouette.columns.end
    and @silhouette.rows.start <= site.y < @silhouette.rows.end
  if is_wanted { shaded(@shadow, @card, @edge, site, under) } else { under }
}

// The shadow's blurred shape is in the silhouette, `k` pixels into the tile at a wanted pixel.
proof fn find_strength(caster: Caster, x: Int, y: Int, k: Int) {
  spec silhouette = caster.silhouette

  require caster.has_strengths(), 0 <= k < row_pixels
  require silhouette.columns.start <= x < silhouette.columns.end,
    silhouette.rows.start <= y < silhouette.rows.end

  claim silhouette.strength(x + k, y) == caster.shadow.blurred_shape(caster.card, x + k, y)
}
