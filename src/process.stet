// Lays smooth process variation across a wafer, and gives each block its erase limit.
import extra/perlin
import ./endurance { Endurance, EraseLimit, Quality, best_quality }
import ./wafer { Rectangle, Wafer }

// A block's place on the wafer, and what the process made of it.
pub data Site { die: Size, area: Rectangle, quality: Quality, limit: EraseLimit }

// How much of the variation is at the scale of the wafer. The rest is at the scale of a die.
const broad_share = 0.85

// The quality of the silicon at every point of the wafer.
type QualityField { broad: perlin.Noise, fine: perlin.Noise }

fn QualityField.new(layout: Wafer, seed: u64) -> QualityField {
  die_side = wafer.to_float(max(layout.die_width, layout.die_height))
  QualityField {
    broad: perlin.Noise { grid_spacing: wafer.to_float(layout.diameter), seed },
    fine: perlin.Noise { grid_spacing: 2.0 * die_side, seed: ~seed },
  }
}

fn QualityField.quality_at(self, x: F64, y: F64) -> Quality {
  level = broad_share * @broad.sample(x, y) + (1.0 - broad_share) * @fine.sample(x, y)
  (level * F64(best_quality)).round().to_int(-best_quality, best_quality)
    else panic("noise is between -1 and 1")
}

// Returns a site for every block, in the order in which the drive numbers them. As in a real drive,
// that stripes across the dies: the first block of every die, then the second, and so on.
pub fn fabricate(layout: Wafer, rating: Endurance, seed: u64) -> List<Site> {
  claim result.size == layout.die_count() * layout.blocks_per_die
  claim every site in result { rating.minimum <= site.limit <= rating.maximum }
  claim every site in result { site.limit == rating.limit_for(site.quality) }
  claim every a in result {
    every b in result {
      if a.quality <= b.quality { a.limit <= b.limit }
    }
  }

  field = QualityField(layout, seed)
  dies = layout.dies()
  var sites = List<Site>()
  for block in 0..layout.blocks_per_die {
    invariant every site in sites { site.limit == rating.limit_for(site.quality) }

    for die, outline in dies {
      area = layout.block_area(outline, block)
      (x, y) = area.center()
      quality = field.quality_at(x, y)
      sites.push(Site { die, area, quality, limit: rating.limit_for(quality) })
    }
  }

  sites
}
