// Sites and places match one to one, and a site's twelve neighbors are the places that touch it.
part of lattice

pub spec fn site_of(place: Place, cells: Cells) -> Int {
  4 * (place.x / 2 + cells * (place.y / 2 + cells * (place.z / 2)))
    + place.x % 2
    + 2 * (place.y % 2)
}

pub proof fn site_has_place(site: Int, cells: Cells) {
  require 0 <= site < site_count(cells)
  claim place_of(site, cells).is_site(cells) and site_of(place_of(site, cells), cells) == site
}

pub proof fn place_has_site(place: Place, cells: Cells) {
  require place.is_site(cells)
  claim 0 <= site_of(place, cells) < site_count(cells)
    and place_of(site_of(place, cells), cells) == place
}

pub proof fn touching_is_mutual(a: Place, b: Place, cells: Int) {
  about a.touches(b, cells)
  claim a.touches(b, cells) == b.touches(a, cells) and not a.touches(a, cells)
}

// Adds up something about each of a site's twelve neighbors.
pub spec fn Place.sum_around(self, cells: Int, term: fn(Place) -> Int) -> Int {
  term(@moved(1, 1, 0, cells))
    + term(@moved(1, -1, 0, cells))
    + term(@moved(1, 0, 1, cells))
    + term(@moved(1, 0, -1, cells))
    + term(@moved(0, 1, 1, cells))
    + term(@moved(0, 1, -1, cells))
    + term(@moved(-1, -1, 0, cells))
    + term(@moved(-1, 1, 0, cells))
    + term(@moved(-1, 0, -1, cells))
    + term(@moved(-1, 0, 1, cells))
    + term(@moved(0, -1, -1, cells))
    + term(@moved(0, -1, 1, cells))
}

pub proof fn same_sum_around(place: Place, cells: Cells, f: fn(Place) -> Int, g: fn(Place) -> Int) {
  require place.is_site(cells) and every near: Place {
    if near.is_site(cells) { f(near) == g(near) }
  }

  claim place.sum_around(cells, f) == place.sum_around(cells, g)

  steps_stay_on_sites(place, cells)
}

pub proof fn steps_stay_on_sites(place: Place, cells: Cells) {
  require place.is_site(cells)
  claim place.sum_around(cells, near => Int(near.is_site(cells))) == 12
}

pub proof fn one_step_if_touching(from: Place, to: Place, cells: Cells) {
  require from.is_site(cells) and to.is_site(cells)
  claim from.sum_around(cells, place => Int(place == to)) == Int(from.touches(to, cells))

  unfold from.touches(to, cells)
  along_one_axis(from.x, to.x, cells)
  along_one_axis(from.y, to.y, cells)
  along_one_axis(from.z, to.z, cells)
}

proof fn along_one_axis(from: Int, to: Int, cells: Cells) {
  require 0 <= from < 2 * cells and 0 <= to < 2 * cells

  (back, ahead) = (wrapped(from - 1, cells), wrapped(from + 1, cells))
  claim Int(is_near(from, to, cells)) == Int(to == back) + Int(to == from) + Int(to == ahead)
  claim back % 2 != from % 2 and ahead % 2 != from % 2
}

pub proof fn listed_once_if_touching(lattice: Lattice, from: Int, to: Int) {
  require 0 <= from < lattice.neighbors.size and 0 <= to < lattice.neighbors.size

  cells = lattice.cells
  claim lattice.neighbors[from].count(site => site == to)
    == Int(place_of(from, cells).touches(place_of(to, cells), cells))

  around = lattice.neighbors[from]
  unfold lists_neighbors(lattice.neighbors, cells)
  site_has_place(to, cells)
  prove every k in 0..12 {
    (around[k] == to)
      == (place_of(from, cells).moved(steps[k].0, steps[k].1, steps[k].2, cells)
        == place_of(to, cells))
  } by {
    site_has_place(around[k], cells)
  }

  one_step_if_touching(place_of(from, cells), place_of(to, cells), cells)
}
