// The planners' list of accounts. For anyone else the query is refused, and they get the error
// page.
import fields
import icons { Icon }
import extra/data_table
import widgets/menus
import ../../src/account
import ../../src/brands { Brand }
import ../../src/people { Person }
import ../../src/roles { Role }
import ./brand_label { BrandLabel }
import ./layout { Shell }
import ./people_forms { BrandDialog, InviteDialog }

data Row { person: Person, brand: Brand? }

Row is fields.Fields

const columns = [
  data_table.column("person.name", "Name"),
  data_table.column("person.email", "Email"),
  data_table.column("person.role", "Role", filter: true),
  data_table.column("brand.name", "Brand"),
  data_table.actions_column("Actions"),
]

view PeopleScreen() at "/people" in Shell {
  live everyone = await Server.people.list()
  live all_brands = await Server.brands.list()
  live me = await Server.account.me()
  live rows = @everyone.map(person => Row {
    person,
    brand: @all_brands.first_where(brand => person.brand_id == brand.id),
  })

  live table = data_table.table(@rows, row => row.person.id, columns, default_sort: "person.name")
  live offered_roles = Role.all.filter(role => @me.is_admin or role is :buyer)
  var is_inviting = false

  <title>"People"</title>
  <header>
    <hgroup>
      <h1>"People"</h1>
      <p>"Planners enter the days, and buyers check their own brand's charges."</p>
    </hgroup>
    <button class="primary" on.click={@is_inviting = true}>"Invite someone"</button>
  </header>
  <data_table.DataTable table={@table} label="Accounts">
    view cell(row, field) {
      match field {
        "person.name" => <Name person={row.person}/>
        "brand.name" => if row.brand is some(brand) { <BrandLabel brand={brand}/> }
        "actions" => if row.person.may_change {
          <Actions person={row.person} offered_roles={@offered_roles} choices={@all_brands}/>
        }
        else => "{@table.cell_text(row, field)}"
      }
    }
  </data_table.DataTable>
  if @is_inviting {
    <InviteDialog
      offered_roles={@offered_roles}
      choices={@all_brands}
      on.close={@is_inviting = false}
    />
  }
}

view Name(person: Person) {
  "{person.name} "
  if person.is_disabled {
    <span class="badge danger">"Disabled"</span>
  } else if person.is_invited {
    <span class="badge">"Invited"</span>
  }
}

view Actions(person: Person, offered_roles: List<Role>, choices: List<Brand>) {
  var is_moving = false

  <menus.Menu class="ghost icon small" aria-label="Change {person.email}">
    view label() { <Icon name={icons.ellipsis}/> }
    if person.role is :buyer {
      <menus.MenuItem on.click={@is_moving = true}>"Change brand"</menus.MenuItem>
    }
    for role in offered_roles.filter(it => it != person.role) key role {
      <menus.MenuItem on.click={await Server.people.set_role(person.id, role)}>
        "Make {role.name}"
      </menus.MenuItem>
    }
    <menus.MenuItem on.click={await Server.people.set_disabled(person.id, not person.is_disabled)}>
      if person.is_disabled { "Enable" } else { "Disable" }
    </menus.MenuItem>
    if person.is_invited {
      <menus.MenuItem on.click={await Server.people.withdraw(person.id)}>
        "Withdraw invitation"
      </menus.MenuItem>
    }
  </menus.Menu>
  if @is_moving {
    <BrandDialog person={person} choices={choices} on.close={@is_moving = false}/>
  }
}
