// Finds damaged pages and gives them up, for `verify`.
part of history

// A damaged page.
pub data Loss { link: Size, leaf: Size, period: Period, is_unreadable: Bool }

pub fn History.find_losses(self) -> List<Loss> {
  var losses = List<Loss>()
  for link in 0..@catalog.links.size {
    for leaf in 0..@catalog.links[link].leaves.size {
      _ = @read(link, leaf, leaf + 1) catch BadPage(bad) {
        period = @catalog.leaf_period(link, leaf)
        losses.push(Loss { link, leaf, period, is_unreadable: bad.is_unreadable })
      }
    }
  }

  losses
}

// Gives up the damaged pages. A sector may stay unreadable after it's written again, so its page is
// retired, or it could lose more blocks.
pub fn History.drop_losses(edit self) -> List<Loss> {
  losses = @find_losses()
  for loss in reverse losses {
    page = @catalog.links[loss.link].leaves[loss.leaf].page
    @replace(loss.link, loss.leaf, loss.leaf + 1, [])
    if loss.is_unreadable {
      @pages.retire(page)
      @catalog.retired_pages.push(page)
    }
  }

  losses
}
