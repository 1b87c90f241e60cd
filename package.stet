stet 56 sha384:658c0ceddce032c2ec93ad0d6c2df790ca35b82e3f3ce2910de0543e517042ed50e513aa28f6096ac7d51be6bb79e9c1

// The sites that the page may load from or send to. It checks each address against this as it runs (stet doc NEEDS, Pages).
limits site
  may connect to self

  // The study's views can't look a breed up, or ask a specimen about notes that were never taken.
  only site/src/rules/, site/src/guide/, site/src/play/breed_screen, site/src/progress/overview, site/src/progress/saved_game may use site/src/rules/breeds.stet, site/src/rules/strays.stet
  only site/src/homecoming/ may use site/src/progress/overview.next_breed
  only site/src/progress/studying may use site/src/rules/specimen.Specimen.findings, site/src/rules/specimen.Specimen.submit

ui site/
