import icons { Icon }
import ../../share/tree { Service }

pub view ServiceCard(label: Str, service: Service) {
  <div class="service">
    <p class="eyebrow">{label}</p>
    <h2>{service.name}</h2>
    if not service.description.is_blank() { <p>{service.description}</p> }
    if not service.contact.is_blank() {
      <p class="contact"><Icon name={icons.map_pin}/>{service.contact}</p>
    }
  </div>
}
