// Finds where rims touch, for the chains of lace and for the marks that show a snap.
import ./layout { are_touching }
import ./plane { Circle, Point }

// Two umbrellas whose rims touch, and where. `first` is the earlier in the layout.
pub data Contact { first: Int, second: Int, point: Point }

pub fn contacts_among(rims: [Circle]) -> List<Contact> {
  var found = List<Contact>()
  for second, rim in rims {
    for first in 0..second {
      if not are_touching(rims[first], rim) { continue }
      point = rim.center.toward(rims[first].center, rim.radius)
      found.push(Contact { first, second, point })
    }
  }

  found
}
