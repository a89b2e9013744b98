stet 56 sha384:658c0ceddce032c2ec93ad0d6c2df790ca35b82e3f3ce2910de0543e517042ed50e513aa28f6096ac7d51be6bb79e9c1

// All that this program may access.
limits src/main.stet
  may listen on ($HOST or 127.0.0.1):($PORT or 8080)
  may connect to $SMTP
  may read $BACKUP_SENT
  // `including` lets an operator link a subfolder to another disk, which they name in MORE_DATA.
  may edit ($DATA or data) including $MORE_DATA
  // An account has its member's email address, so the code for shows and modules can't look one up.
  only src/people, src/sample_members, deps/server may use members.Members.get, members.Members.list, members.Members.by_name, members.Members.any_by_name

// The page talks to its own server, and to no other site.
limits site
  may connect to self
  // No button signs for details without the sheet's watch on them.
  only site/src/sheet_watch may use src/signing.sign

ui site/
shared share/  // Both the server and the page may import these files, so anyone can read them.
