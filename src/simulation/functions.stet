// The lemmas for rewriting a whole function's body.
part of simulation

// The site at the top of a function.
pub spec fn top(kinds: Kinds, escapes: Escapes, returns_result: Bool) -> Site {
  Site {
    kinds,
    escapes,
    returns_result,
    catcher: none,
    handling: none,
    caught: [],
    on_return: none,
    on_jump: none,
  }
}

// Whatever the arguments are, a call of the new body does what a call of the old one does.
pub spec fn replaces_body(body: [Statement], code: [Statement], site: Site) -> Bool {
  opaque
  every start: Start { replaces_body_at(body, code, site, start) }
}

spec fn replaces_body_at(body: [Statement], code: [Statement], site: Site, start: Start) -> Bool {
  if start.fits(site, Used.at_start()) and start.handling is none {
    answers_alike(
      meaning.block(body, start.original, start.setting.before(), none).as_call(),
      meaning.block(code, start.converted, start.setting.after(), none).as_call(),
      site.returns_result,
    )
  }
}

// A function that returns a result has to return one at its end too.
pub proof fn whole_body(body: [Statement], lowered: [Statement], code: [Statement], site: Site) {
  require site.catcher is none,
    site.on_return is none,
    lowers_block(body, lowered, site, Used.at_start())

  spec ending = Action.return_value(:ok(none))

  require code
    == if site.returns_result
        and possible.block_exit(body, :jump(:next), site.escapes, site.caught) {
          lowered + line(ending)
        } else {
          lowered
        }

  claim replaces_body(body, code, site)

  prove every start: Start { replaces_body_at(body, code, site, start) } by {
    use_lowers(body, site, Mark { code: [], used: Used.at_start() }, lowered, start)
    predicted.block(body, start.original, start.given(site))
    run_one_more([], lowered, ending, start.converted, start.setting)
  }
}
