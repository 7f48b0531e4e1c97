// The dialogs for inviting someone, and for correcting their name.
import editing { Draft }
import widgets/toasts
import ../../src/people { Account }
import ../../src/roles { Role }
import ../../src/state { Profile }
import ./parts { Field, FormButtons, FormDialog, fixed_key }
import ./person_parts { role_label }

pub view InviteDialog(gives_roles: Bool, on.close) {
  var draft = Draft<Profile>.blank()

  <FormDialog title="Invitation" on.close={on.close()}>
    <form
      edits={edit @draft}
      key={fixed_key}
      on.submit={
        await Server.people.invite(form)
        toasts.show("They've been mailed a link to choose a password.", kind: :success)
        on.close()
      }
    >
      <ProfileFields profile={edit @draft}/>
      <Field label="Their email" name="email" type="email" required autocomplete="off"/>
      <label>
        "Their role"
        <select name="role">
          for role in Role.all if gives_roles or role is :employee {
            <option value={role}>{role_label(role)}</option>
          }
        </select>
      </label>
      if gives_roles {
        <small class="muted">
          "An auditor reads every form. A lead auditor also gives out roles, including yours."
        </small>
      }
      <FormButtons submit="Invite" on.cancel={on.close()}/>
    </form>
  </FormDialog>
}

pub view RenameDialog(person: Account, on.close) {
  var draft = Draft.of(person.profile)

  <FormDialog title="Edit {person.email}" on.close={on.close()}>
    <form
      edits={edit @draft}
      key={person.id}
      on.submit={
        await Server.people.rename(person.id, form)
        on.close()
      }
    >
      <ProfileFields profile={edit @draft}/>
      <FormButtons submit="Save" on.cancel={on.close()}/>
    </form>
  </FormDialog>
}

view ProfileFields(edit profile: Draft<Profile>) {
  <Field label="Full name" value={edit @profile.name} required autocomplete="off" autofocus/>
  <Field label="Job title" value={edit @profile.job_title} autocomplete="off"/>
}
