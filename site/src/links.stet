// A friend's band in the page's address, and the address that plays your own to a friend.
import browser
import router
import ./rules/game { Band }
import ./rules/links { Link, link_of }

pub live linked_band =
  Link { bus_name: router.query("bus"), code: router.query("band") else "" }.band()

pub live has_link = router.query("bus") is not none or router.query("band") is not none
pub live has_broken_link = @has_link and @linked_band is none

pub fn link_to(band: Band) -> Text {
  link = link_of(band)
  bus_part = link.bus_name.map(name => "bus={name}&") else ""
  "{window.location.origin}{window.location.pathname}?{bus_part}band={link.code}"
}

pub fn forget_link() { router.replace("?") }
