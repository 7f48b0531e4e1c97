// The auditors' list of accounts.
import fields
import icons { Icon }
import extra/data_table { DataTable, column }
import widgets/dialog
import widgets/menus { MenuItem }
import widgets/toasts
import ../../src/account
import ../../src/people { Account, Status }
import ../../src/roles { Role }
import ./layout { Shell }
import ./parts { Heading, RowMenu }
import ./people_forms { InviteDialog, RenameDialog }
import ./person_parts { PersonLabel, role_label }

data AccountRow { name: Text, role: Text, status: Text, account: Account }

AccountRow is fields.Fields

table status_label(status: Status) -> Str {
  :active   => "Active"
  :invited  => "Invited"
  :disabled => "Has left"
}

view PeopleScreen() at "/people" in Shell {
  live accounts = await Server.people.list()
  live me = await Server.account.me()
  live rows = @accounts.map(it => AccountRow {
    name: it.profile.name,
    role: role_label(it.role),
    status: status_label(it.status),
    account: it,
  })

  live columns = [
    column("name", "Name", also_shows: ["account.profile.job_title"]),
    column("account.email", "Email"),
    column("role", "Role", filter: true),
    column("status", "Account", filter: true),
    data_table.actions_column("Actions"),
  ]
  live table = data_table.table(@rows, row => row.account.id, @columns, default_sort: "name")
  var is_inviting = false
  var renaming: Text? = none

  <main class="flow">
    <Heading
      title="People"
      about="Everyone here has a form to fill in, and can be named as a stand-in."
    >
      <button class="primary" on.click={@is_inviting = true}>
        <Icon name={icons.user_plus}/>"Invite someone"
      </button>
    </Heading>
    <DataTable table={@table} label="People">
      view cell(row, field) {
        match field {
          "name" => <a class="plain-link" href="/forms/{row.account.id}">
            <PersonLabel name={row.name} detail={row.account.profile.job_title}/>
          </a>
          "status" => <span
            class="status"
            class.success={row.account.status is :active}
            class.warning={row.account.status is :invited}
          >
            {row.status}
          </span>
          "actions" => <AccountActions
            person={row.account}
            gives_roles={@me.is_lead}
            on.rename={@renaming = row.account.id}
          />
          else => "{@table.cell_text(row, field)}"
        }
      }
    </DataTable>
    if @is_inviting {
      <InviteDialog gives_roles={@me.is_lead} on.close={@is_inviting = false}/>
    }
    if @accounts.first_where(it => it.id == @renaming) is some(person) {
      <RenameDialog person={person} on.close={@renaming = none}/>
    }
  </main>
}

view AccountActions(person: Account, gives_roles: Bool, on.rename) {
  if not person.may_rename { return }
  <RowMenu subject={person.profile.name}>
    <MenuItem on.click={on.rename()}>"Edit name or job title"</MenuItem>
    if person.may_manage {
      for role in Role.all if gives_roles and role != person.role {
        <MenuItem on.click={await Server.people.set_role(person.id, role)}>
          "Make {role_label(role).lower_ascii()}"
        </MenuItem>
      }
      match person.status {
        :active => <MenuItem on.click={await mark_as_left(person)}>"Mark as having left"</MenuItem>
        :disabled => <MenuItem on.click={await Server.people.set_disabled(person.id, false)}>
          "Let back in"
        </MenuItem>
        :invited => {
          <MenuItem on.click={await invite_again(person)}>"Send a new invitation"</MenuItem>
          <MenuItem on.click={await Server.people.withdraw(person.id)}>
            "Withdraw invitation"
          </MenuItem>
        }
      }
    }
  </RowMenu>
}

fn mark_as_left(person: Account) {
  detail = "They'll be signed out, and their form will stop counting. Their records are kept."
  if await dialog.confirm(
    "Has {person.profile.name} left?",
    detail: detail,
    accept: "Yes, they've left",
  ) {
    await Server.people.set_disabled(person.id, true)
  }
}

fn invite_again(person: Account) {
  await Server.people.invite_again(person.id)
  toasts.show("A new link is on its way to {person.email}.", kind: :success)
}
