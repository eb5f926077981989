stet 56 sha384:658c0ceddce032c2ec93ad0d6c2df790ca35b82e3f3ce2910de0543e517042ed50e513aa28f6096ac7d51be6bb79e9c1

// The sites that the page may load from or send to. It checks each address against this as it runs (stet doc NEEDS, Pages).
limits site
  may connect to self

  // The ranking has to find a leak from the purchases alone.
  only site/src/views/answer may use site/src/cases.MadeUp.true_sources

  // Her purchases are never saved or sent. The notebook saves findings, and the desk names the case
  // in the address.
  nobody may use Http, Dom.load, Dom.link
  only site/src/notebook may use Storage
  only site/src/desk may use Nav

ui site/
