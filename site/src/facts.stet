import icons { Icon }
import locale
import ../../share/details { Details }

// When and where a cookoff is, and whose it is.
pub view Facts(details: Details, host: Str) {
  <ul class="facts">
    if details.date is some(date) {
      <li><Icon name={icons.calendar}/>{locale.date(date)}</li>
    }
    if not details.place.is_blank() { <li><Icon name={icons.map_pin}/>{details.place}</li> }
    <li><Icon name={icons.megaphone}/>"Hosted by {host}"</li>
  </ul>
}
