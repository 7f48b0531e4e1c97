// How a person and their role are shown, wherever they come up.
import avatar { Avatar }
import ../../src/named { Named }
import ../../src/roles { Role }

pub table role_label(role: Role) -> Str {
  :employee     => "Employee"
  :auditor      => "Auditor"
  :lead_auditor => "Lead auditor"
}

pub view PersonLabel(name: Str, detail: Str = "") {
  <span class="person">
    <Avatar name={name} aria-hidden="true"/>
    <span class="two-lines">
      <strong>{name}</strong> if not detail.is_empty() { <small>{detail}</small> }
    </span>
  </span>
}

// Someone's name, which leads to their form.
pub view PersonLink(person: Named) {
  <a href="/forms/{person.id}">{person.name}</a>
  if person.has_left { " (has left)" }
}
