// The staff's table of accounts. For anyone else the query is refused, and they get the error page.
import icons { Icon }
import extra/data_table { DataTable, FilterOption, Query }
import widgets/dialog
import widgets/menus
import widgets/toasts
import ../../src/account
import ../../src/people
import ../../src/people_list { Person }
import ../../src/roles { Role }
import ./layout { Field, Shell }

fn columns() -> List<data_table.Column> {
  by_role = Role.all.map(role => FilterOption { value: role.name, label: role.name })
  [
    data_table.column("name", "Name"),
    data_table.column("email", "Email"),
    data_table.column("role", "Role", options: by_role),
    data_table.actions_column("Changes"),
  ]
}

view PeopleScreen(
  edit search: Text = "",
  edit filter: Text = "",
  edit sort: Text = "",
  edit page: Int = 1,
  edit page_size: Int = 25,
) at "/people" in Shell {
  live query = Query {
    search: @search,
    filter: @filter,
    sort: @sort,
    page: @page,
    page_size: @page_size,
  }

  // An awaited query runs before the view is drawn, so it can't use `@query`.
  live found = await Server.people.list(Query {
    search: @search,
    filter: @filter,
    sort: @sort,
    page: @page,
    page_size: @page_size,
  })

  live profile = await Server.account.profile()
  live table = data_table.table(
    @found.rows,
    person => person.id,
    columns(),
    @query,
    default_sort: "-role",
    server_total: @found.total,
    is_loading: @found.query != @query,
    on.query: (@search, @filter, @sort, @page, @page_size) = value.parts(),
  )
  var is_inviting = false

  <title>"People"</title>
  <header>
    <hgroup>
      <h1>"People"</h1>
      <p>"Customers make their own accounts, and are counted whether or not they have one."</p>
    </hgroup>
    <button class="primary" on.click={@is_inviting = true}>
      <Icon name={icons.plus}/>"Invite someone"
    </button>
  </header>
  <DataTable table={@table} label="People">
    view cell(person, field) {
      match field {
        "role" => <RoleBadges person={person}/>
        "actions" => if person.may_change {
          <PersonMenu person={person} is_admin={@profile.is_admin}/>
        }
        else => "{@table.cell_text(person, field)}"
      }
    }
  </DataTable>
  if @is_inviting {
    <InviteDialog is_admin={@profile.is_admin} on.close={@is_inviting = false}/>
  }
}

view RoleBadges(person: Person) {
  <span class="marked">
    <span class="badge" class.primary={person.role is not :customer}>{person.role.name}</span>
    if person.is_invited { <span class="badge warning">"invited"</span> }
    if person.is_disabled { <span class="badge danger">"disabled"</span> }
  </span>
}

// A slip in this menu would show a customer everyone's answers.
fn give_role(person: Person, role: Role) {
  detail = "Staff and admins can see every customer's details and answers."
  if await dialog.confirm(
    "Make {person.email} {role.name}?",
    detail: detail,
    accept: "Change the role",
  ) {
    tell_of_ended_invitations(await Server.people.set_role(person.id, role))
  }
}

fn tell_of_ended_invitations(addresses: [Text]) {
  if addresses.is_empty() { return }
  toasts.show(
    "That ended the invitations to be staff or an admin for {addresses.join(", ")}. You can invite them again.",
    kind: :warning,
    duration: 0s,
  )
}

view PersonMenu(person: Person, is_admin: Bool) {
  <menus.Menu aria-label="Change {person.email}" class="ghost icon">
    view label() { <Icon name={icons.ellipsis}/> }
    for role in Role.all.filter(it => is_admin and it != person.role) key role {
      <menus.MenuItem on.click={await give_role(person, role)}>"Make {role.name}"</menus.MenuItem>
    }
    if is_admin {
      <menus.MenuItem
        on.click={
          ended = await Server.people.set_disabled(person.id, not person.is_disabled)
          tell_of_ended_invitations(ended)
        }
      >
        if person.is_disabled { "Enable" } else { "Disable" }
      </menus.MenuItem>
    }
    if person.is_invited {
      <menus.MenuItem on.click={await Server.people.withdraw(person.id)}>
        "Withdraw the invitation"
      </menus.MenuItem>
    }
  </menus.Menu>
}

view InviteDialog(is_admin: Bool, on.close) {
  <dialog.Dialog aria-label="Invitation" on.close={on.close()}>
    <form
      on.submit={
        await Server.people.invite(form)
        await on.close()
      }
    >
      <h2>"Invitation"</h2>
      <Field label="Their name" name="name" required autocomplete="off"/>
      <Field label="Their email" name="email" type="email" required autocomplete="off"/>
      <label>
        "Their role"
        <select name="role">
          for role in Role.all.filter(it => is_admin or it is :customer) key role {
            <option value={role}>{role.name}</option>
          }
        </select>
      </label>
      if is_admin {
        <small class="muted">
          "An admin can demote or disable any other admin, including you."
        </small>
      }
      <footer>
        <button type="button" on.click={on.close()}>"Cancel"</button>
        <button class="primary">"Invite"</button>
      </footer>
    </form>
  </dialog.Dialog>
}
