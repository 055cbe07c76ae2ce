import ./counter { Pace, Reading }
import ./meter { Baseline }

const latest = 253_402_300_799
const longest_name = "n".repeat(64)

test "no catalog is larger than largest_size says" {
  leaf = Leaf { first_block: latest, page: 0xffff_ffff, size: 0xffff, checksum: 0xffff_ffff }
  pace = Pace { bytes: u64.max_value(), seconds: latest }
  reading = Reading { time: latest, count: u64.max_value(), uptime: 1 << 56 }
  link = Link {
    name: longest_name,
    counter: Counter { speed: 4_000_000_000_000, width: 64, trusts_uptime: true },
    meter: Meter {
      last: reading,
      width: 64,
      before_fall: Baseline { reading, pace },
      pace,
      open_bytes: (1 << 52) - 1,
      is_open_measured: true,
    },
    leaves: List.filled(each(0, 1, 300), leaf),
  }

  pin = Pin { name: longest_name, period: Period { from: latest, to: latest }, link: longest_name }
  count = each(0, 1, 30)
  catalog = Catalog {
    grid: Grid { step: 3600, block_steps: 1440 },
    links: List.filled(count, link),
    pins: List.filled(each(0, 1, 30), pin),
    retired_pages: List.filled(each(0, 1, 300), u32.max_value()),
  }

  page_count = count * link.leaves.size + catalog.retired_pages.size
  layout = Layout { steps: 1440, page_size: 0xffff, page_count }
  expect bytes.encode(catalog).size <= catalog.largest_size(layout)
}
