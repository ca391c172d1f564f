// Who is calling, and which rows they may reach. A statement takes each table from one of this
// module's functions, so a handler can't forget whose the rows are.
//
// - tokens: who sent a request, and whether their token has been ended
// - callers: the checks in front of the routes, which have every test of a caller's role
// - locks: what keeps writes apart. Read it before you add a route that writes
// - rows: the tables, and the rows of each that a caller may reach
// - readers: an original, or a student's kit and standing list, along with its version
// - ids: the numbering of a student's routines and records

part access/tokens, access/callers, access/locks, access/rows, access/readers, access/ids

import error
import json { AsText, Json }
import keys
import sql { Row }
import server/auth
import server/db { Tx }
import server/http { SignedIn, Staff }
import server/row
import server/tables
import server/verbs
import ./kit { Kit }
import ./score { Score, StandingList }
