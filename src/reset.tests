import test_tabs { BrowserTab, css, open_tab }
import server/scenarios { anonymous, checkpoint }
import ./account { joined, mailed_code, sign_in_by_form, signed_in }
import ./main { play }
import ./people

test "a mailed link replaces a forgotten password, and works once" with scenarios, test_tabs {
  play(() => {
    (old_session, tab, since) = (joined("ann"), open_tab("/"), checkpoint())
    tab.click("Forgot your password?")
    tab.type("Email", "ann@example.com")
    tab.click("Send a link")
    code = mailed_code("ann", since)

    tab.visit("/reset#{code}")
    tab.type("Password", "another-password")
    tab.click("Set password")
    tab.click("Sign in with it")
    sign_in_by_form(tab, "ann", "another-password")
    expect tab.is_visible("Sign out")
    expect old_session.send(Server.account.my_name()) fails e and e.kind is :signed_out
    expect anonymous().send(Server.reset.set_password(code, "a-third-password")) fails _
  })
}

fn save_password(tab: BrowserTab, password: Str) {
  tab.type(css("[name=password]"), password)
  tab.press("enter")
}

test "a reset link works after a change of language" with scenarios, test_tabs {
  play(() => {
    (_, since) = (joined("hala"), checkpoint())
    anonymous().send(Server.reset.send_link("hala@example.com"))
    tab = open_tab("/reset#{mailed_code("hala", since)}")

    // A plain link could be followed before the script has come, when nothing knows the code.
    expect tab.count(css("a[lang]")) == 0
    tab.click("العربية")
    save_password(tab, "another-password")
    anonymous().send(Server.account.sign_in("hala@example.com", "another-password"))
  })
}

fn change_language(tab: BrowserTab) {
  (label, other) = if tab.is_visible("English") {
    ("English", "العربية")
  } else {
    ("العربية", "English")
  }

  tab.click(label)
  expect tab.is_visible(other)
}

type Link = reset | invitation
type Detour = change_language | reload | there_and_back
type Detours = List<Detour> where it.size <= 4

test "a mailed link works once and isn't logged, whatever is done on its page first" (
  link: Link,
  detours: Detours,
) with scenarios, test_tabs {
  set_time_limit(120s)
  play(() => {
    if link is :reset { _ = joined("hala") }
    since = checkpoint()
    match link {
      :reset => anonymous().send(Server.reset.send_link("hala@example.com"))
      :invitation =>
        signed_in("admin").send(Server.people.invite("hala", "hala@example.com", :member))
    }

    code = mailed_code("hala", since)
    tab = open_tab("/reset#{code}")
    for detour in detours {
      match detour {
        :change_language => change_language(tab)
        :reload => tab.reload()
        :there_and_back => {
          tab.click(css("main a"))
          tab.back()
        }
      }
    }

    save_password(tab, "another-password")
    anonymous().send(Server.account.sign_in("hala@example.com", "another-password"))
    change_language(tab)
    expect tab.count(css("[name=password]")) == 0 and not tab.address().contains(code)

    tab.visit("/reset?lang=ar#{code}")
    change_language(tab)
    save_password(tab, "a-third-password")
    expect tab.is_visible("This link has been used or has expired.")
    expect not since.was_logged(code)
  })
}
