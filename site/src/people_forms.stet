// The dialogs that invite someone, and that move a buyer to another brand.
import editing { Draft }
import widgets/dialog { Dialog }
import widgets/toasts
import ../../src/brands { Brand }
import ../../src/people { Person }
import ../../src/roles { Role }
import ./brand_label { BrandOptions }
import ./layout { DialogButtons, Field }

pub view InviteDialog(
  offered_roles: List<Role>,
  choices: List<Brand>,
  brand_id: Str = "",
  on.close,
) {
  var chosen_role = "buyer"

  <Dialog aria-label="Invitation" on.close={on.close()}>
    <h2>"Invite someone"</h2>
    <form
      on.submit={
        // allow(unchecked-edit): the brand is only a suggestion for a new account.
        await Server.people.invite(form)
        toasts.show("The invitation is on its way.", kind: :success)
        await on.close()
      }
    >
      <Field label="Their name" name="name" required autocomplete="off"/>
      <Field label="Their email" name="email" type="email" required autocomplete="off"/>
      <label>
        "Their role"
        <select name="role" on.change={@chosen_role = value}>
          for role in offered_roles key role { <option value={role}>{role.name}</option> }
        </select>
      </label>
      match Role.from_name(@chosen_role) else :buyer {
        :buyer => <label>
          "Their brand"
          <select name="brand_id" value={brand_id}>
            <BrandOptions choices={choices} blank="No brand yet"/>
          </select>
        </label>
        :planner => <p class="muted">"A planner sees every brand, recipe and charge."</p>
        :admin => <p class="muted">
          "An admin can demote or disable any other admin, including you."
        </p>
      }
      <DialogButtons accept="Send invitation" on.cancel={on.close()}/>
    </form>
  </Dialog>
}

pub view BrandDialog(person: Person, choices: List<Brand>, on.close) {
  var draft = Draft.of(person.brand_id)

  <Dialog aria-label="Change of brand" on.close={on.close()}>
    <h2>"Who does {person.name} buy for?"</h2>
    <form
      edits={edit @draft}
      key={person.id}
      on.submit={
        await Server.people.set_brand(person.id, form)
        await on.close()
      }
    >
      <label>
        "Their brand"
        <select value={edit @draft}><BrandOptions choices={choices} blank="No brand yet"/></select>
      </label>
      <p class="muted">"They'll see all of that brand's statements, including past ones."</p>
      <DialogButtons accept="Save" on.cancel={on.close()}/>
    </form>
  </Dialog>
}
