// When a message ends, and whether what it says of Undo is true.
import test_tabs { BrowserTab, role }
import ./hands { contents, go_to_friends, is_borrowed, open_page, text_of }
import ./samples { usual_hint, yard_link }

with test_tabs

const bare_link = "/#friend:0,red_emperor-2000-4000-800:4000-7000-4000"

test "the message about a copy doesn't follow the player back to A Friend's Garden" {
  set_time_limit(120s)
  tab = open_page(address: yard_link)
  tab.type("Rope", "4000")
  tab.click("Copy to My Garden")
  go_to_friends(tab)
  expect text_of(tab, ".hint") == usual_hint
}

test "a link promises Undo only if its layout was there already, and Undo ends the promise" {
  set_time_limit(120s)
  tab = open_page(address: each("/", yard_link))
  tab.visit("{bare_link}:3000-7000-4000")
  expect text_of(tab, ".hint") == "This garden and plan came from a link."
  expect text_of(tab, "#score b, #rope-length") == "36% | 3.0 m" and is_borrowed(tab)
  tab.visit("{bare_link}:3500-7000-4000")
  expect text_of(tab, ".hint") == "This plan came from a link. Undo brings yours back."
  tab.click("Undo")
  expect text_of(tab, ".hint, #rope-length")
    == "Drag the stake, a fence or a post to move it. | 3.0 m"
}

test "the order of a layout's things, and the gardener's plan, don't make it a different one" {
  set_time_limit(120s)
  beds = ["ballerina-1000-1000-500", "ballerina-9000-1000-500"]
  tab = open_page(address: "/#friend:0,{beds.join(",")}:4000-5000-7000")
  tab.visit("/#friend:0,{beds.reversed().join(",")}:4500-5000-7000:3000-5000-7000")
  expect text_of(tab, ".hint") == "This plan came from a link. Undo brings yours back."
}

type Arrival = peek | same_layout | other_layout | copy_over
type Sequel = nothing | lengthen | start_over | undo | redo | change_garden | other_tab

fn Arrival.bring_about(self, tab: BrowserTab) {
  match self {
    :peek => tab.click("Show the gardener's plan")
    :same_layout => tab.visit("{yard_link}:3000-1000-7000")
    :other_layout => tab.visit("{bare_link}:3000-7000-4000")
    :copy_over => {
      go_to_friends(tab)
      tab.click("Copy to My Garden")
    }
  }
}

fn Sequel.bring_about(self, tab: BrowserTab) {
  match self {
    :nothing => {}
    :lengthen => tab.press("]")
    :start_over => tab.click("Start this garden over")
    :undo => tab.press("ctrl+z")
    :redo => tab.press("ctrl+shift+z")
    :change_garden => tab.click("The Avenue")
    :other_tab => {
      other = open_page()
      other.press("]")
      other.close()
    }
  }
}

fn garden_on(tab: BrowserTab) -> Text { "{text_of(tab, "h2, #rope-length")} {contents(tab)}" }

test "whatever comes after a message, Undo does what it says for as long as it shows" {
  set_time_limit(240s)
  (tab, arrival) = (open_page(), each(Arrival.all))
  for i, sequel in Sequel.all {
    tab.visit(yard_link)
    tab.type("Rope", "{1000 + 200 * i}")
    if arrival == :copy_over {
      tab.click("My Garden")
      tab.type("Rope", "{3000 + 200 * i}")
    }

    yours = garden_on(tab)
    arrival.bring_about(tab)
    sequel.bring_about(tab)
    is_promised = text_of(tab, ".hint").contains("Undo")
    if sequel == :nothing { expect is_promised == (arrival != :other_layout) }
    if is_promised {
      tab.press("ctrl+z")
      expect garden_on(tab) == yours
    }
  }
}

test "any message ends with Undo, Redo or a change of garden, and others outlast an edit" {
  set_time_limit(120s)
  tab = open_page(address: yard_link)
  for sequel in [Sequel.lengthen, :undo, :redo, :change_garden] {
    tab.click(role(:button, "Copy a link to this plan"))
    sequel.bring_about(tab)
    expect text_of(tab, ".hint")
      == if sequel == :lengthen { "Copied a link to this plan." } else { usual_hint }
  }
}
