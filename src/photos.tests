import test_tabs { css }
import server/scenarios { anonymous, becomes_true, kill, start, wait }
import ./crew { Crew, adding_photo }
import ./fixtures { flat_250_for_2m, tiny_png }
import ./main { play }
import ./timeline

test "the fitter's photo lasts through a restart, and only people who are signed in get it"
    with scenarios, test_tabs {
  play(() => {
    site = Crew()
    tab = site.finn.open_tab("/requests/{site.ask(flat_250_for_2m)}")
    tab.add_file("beam.png", "image/png", tiny_png())
    tab.type(css("input[type=file]"), "beam.png")
    expect becomes_true(5s, () => tab.is_visible("Finn added a photo"))
    address = "/photos/1/{site.finn.send(Server.timeline.list(1))[1].id}"
    kill()
    start([])
    expect site.dana.get(address).bytes() == tiny_png()
    expect site.dana.get(address).status() == 200 and anonymous().get(address).status() == 401
  })
}

test "a photo has to be a picture, on a request that exists" with scenarios {
  play(() => {
    site = Crew()
    expect site.finn.send(adding_photo(1, tiny_png())) fails e and e.kind is :not_found
    expect site.finn.send(adding_photo(site.ask(flat_250_for_2m), [1, 2, 3])) fails e
      and e.message.contains("picture")
  })
}

// A picture that's loaded by its address holds a connection for as long as the browser likes.
test "no screen has the browser load a picture by itself, even while a photo is enlarged"
    with scenarios, test_tabs {
  play(() => {
    site = Crew()
    number = site.ask(flat_250_for_2m)
    for _ in 0..2 { site.finn.send(adding_photo(number, tiny_png())) }
    tab = site.finn.open_tab("/")
    by_address = css("img[src]:not([src^='blob:']), img[srcset]")
    for address in ["/", "/register", "/runs/{site.run_id}", "/requests/1/alter", "/requests/1"] {
      tab.visit(address)
      expect tab.count(by_address) == 0
    }

    tab.click(css(".history li:last-child button"))
    wait(1s)
    expect tab.count(css("dialog img")) == 1 and tab.count(by_address) == 0
  })
}

test "a photo that doesn't load says so, and is shown when it's opened again"
    with scenarios, test_tabs {
  play(() => {
    site = Crew()
    site.finn.send(adding_photo(site.ask(flat_250_for_2m), tiny_png()))
    tab = site.dana.open_tab("/requests/1")
    tab.set_network(:offline)
    tab.click("Enlarge: Photo by Finn")
    expect becomes_true(5s, () => tab.has_text(css("dialog"), "The photo didn't load."))
    tab.click("Close")
    tab.set_network(:ok)
    tab.click("Enlarge: Photo by Finn")
    expect becomes_true(5s, () => tab.count(css("dialog img")) == 1)
  })
}
