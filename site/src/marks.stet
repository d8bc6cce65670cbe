// What's drawn over the picture to help with arranging umbrellas. None of it goes on a poster.
import ./contact { contacts_among }
import ./drag
import ./frame { Frame }
import ./gesture { Grip }
import ./selection

pub view Marks(frame: Frame, grip: Grip?) {
  <svg aria-hidden="true">
    for i, umbrella in drag.design.layout.umbrellas key i {
      center = frame.to_pixel(umbrella.rim.center)
      <circle
        class="rim"
        class.selected={selection.umbrella == i}
        class.gripped={grip?.umbrella == i}
        class.resizing={grip == Grip { umbrella: i, is_on_rim: true }}
        cx={center.x}
        cy={center.y}
        r={umbrella.rim.radius * frame.scale}
      />
    }

    // A contact's splash plays when it's first drawn, which is the moment of the snap.
    for contact in contacts_among(drag.design.layout.rims())
        key "{contact.first} {contact.second}" {
      point = frame.to_pixel(contact.point)
      <g class="contact" transform="translate({point.x} {point.y})">
        <circle class="splash" r="34"/>
        if selection.umbrella == contact.first or selection.umbrella == contact.second {
          <circle class="bead" r="4"/>
        }
      </g>
    }
  </svg>
}
