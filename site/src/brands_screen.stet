// The planners' list of the brands that the factory cooks for.
import editing { Draft }
import locale
import ../../src/brands { Brand }
import ../../src/people { Person }
import ./brand_label { BrandLabel }
import ./layout { Shell }
import ./people_forms { InviteDialog }
import ./review_panel { can_be_reviewed }

view BrandsScreen() at "/brands" in Shell {
  live all_brands = await Server.brands.list()
  live everyone = await Server.people.list()

  <title>"Brands"</title>
  <header>
    <hgroup>
      <h1>"Brands"</h1>
      <p>"Who the factory cooks for. A buyer never sees any brand but their own."</p>
    </hgroup>
  </header>
  <form
    class="row"
    on.submit={
      _ = await Server.brands.add(form)
      form.reset()
    }
  >
    <div><input name="name" aria-label="New brand" placeholder="New brand" required/></div>
    <button class="primary">"Add brand"</button>
  </form>
  if @all_brands.is_empty() {
    <p class="empty">"Add each brand that you cook for, and then invite its buyer."</p>
  }
  <ul class="list">
    for brand in @all_brands {
      buyers = @everyone.filter(person => person.brand_id == brand.id and not person.is_disabled)
      <BrandRow brand={brand} buyers={buyers}/>
    }
  </ul>
}

view BrandRow(brand: Brand, buyers: List<Person>) {
  var is_renaming = false
  var is_inviting = false

  <li tabindex="-1">
    if @is_renaming {
      <RenameForm brand={brand} on.close={@is_renaming = false}/>
    } else {
      <div>
        <BrandLabel brand={brand}/>
        if not can_be_reviewed(brand.id, buyers) {
          <small class="warning">"Nobody can see this brand's charges yet."</small>
        }
        if not buyers.is_empty() { <small>{locale.list(buyers.map(label_of))}</small> }
      </div>
      <button
        class="ghost"
        aria-label="Invite a buyer for {brand.name}"
        on.click={@is_inviting = true}
      >
        "Invite a buyer"
      </button>
      <button class="ghost" aria-label="Rename {brand.name}" on.click={@is_renaming = true}>
        "Rename"
      </button>
    }
    if @is_inviting {
      <InviteDialog
        brand_id={brand.id}
        offered_roles={[:buyer]}
        choices={[brand]}
        on.close={@is_inviting = false}
      />
    }
  </li>
}

fn label_of(buyer: Person) -> Text {
  if buyer.is_invited { "{buyer.name} (invited)" } else { buyer.name }
}

view RenameForm(brand: Brand, on.close) {
  var draft = Draft.of(brand.name)

  <form
    class="row"
    edits={edit @draft}
    key={brand.id}
    on.submit={
      await Server.brands.rename(brand.id, form)
      on.close()
    }
  >
    <div><input aria-label="Name" value={edit @draft} required autofocus/></div>
    <button class="primary">"Save"</button>
    <button type="button" on.click={on.close()}>"Cancel"</button>
  </form>
}
