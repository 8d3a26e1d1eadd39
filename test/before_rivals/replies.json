{"library/prior_art": {"tree": {"terms": [[1, {"name": "seat", "level": 0}], [2, {"name": "rigid seat", "parent": 1, "level": 1}], [3, {"name": "plank seat", "parent": 2, "level": 2}], [4, {"name": "molded seat", "parent": 2, "level": 2}], [5, {"name": "fabric seat", "parent": 1, "level": 1}], [6, {"name": "canvas sling", "parent": 5, "level": 2}], [7, {"name": "mesh seat", "parent": 5, "level": 2}], [8, {"name": "padded seat", "parent": 1, "level": 1}], [9, {"name": "saddle", "parent": 8, "level": 2}], [10, {"name": "support", "level": 0}], [11, {"name": "leg", "parent": 10, "level": 1}], [12, {"name": "fixed leg", "parent": 11, "level": 2}], [13, {"name": "folding leg", "parent": 11, "level": 2}], [14, {"name": "telescoping leg", "parent": 11, "level": 2}], [15, {"name": "pedestal", "parent": 10, "level": 1}], [16, {"name": "gas column", "parent": 15, "level": 2}], [17, {"name": "threaded column", "parent": 15, "level": 2}], [18, {"name": "fastener", "level": 0}], [19, {"name": "screw", "parent": 18, "level": 1}], [20, {"name": "wood screw", "parent": 19, "level": 2}], [21, {"name": "machine screw", "parent": 19, "level": 2}], [22, {"name": "thumbscrew", "parent": 19, "level": 2}], [23, {"name": "rivet", "parent": 18, "level": 1}], [24, {"name": "peg", "parent": 18, "level": 1}], [25, {"name": "magnet", "parent": 18, "level": 1}], [26, {"name": "foot", "level": 0}], [27, {"name": "rubber foot", "parent": 26, "level": 1}], [28, {"name": "spike", "parent": 26, "level": 1}], [29, {"name": "wheel", "parent": 26, "level": 1}], [30, {"name": "caster", "parent": 29, "level": 2}], [31, {"name": "locking caster", "parent": 30, "level": 3}], [32, {"name": "carrier", "level": 0}], [33, {"name": "handle", "parent": 32, "level": 1}], [34, {"name": "shoulder strap", "parent": 32, "level": 1}], [35, {"name": "rest", "level": 0}], [36, {"name": "backrest", "parent": 35, "level": 1}], [37, {"name": "footrest", "parent": 35, "level": 1}], [38, {"name": "storage", "level": 0}], [39, {"name": "drawer", "parent": 38, "level": 1}], [40, {"name": "pocket", "parent": 38, "level": 1}], [41, {"name": "cup holder", "parent": 38, "level": 1}]], "next_id": 42}, "inventions": [{"id": 1, "details": {"name": "Milking stool", "year": 1820, "description": "Three legs are pegged into a plank, which has a handle for carrying it from cow to cow.", "features": [3, 12, 24, 33]}}, {"id": 2, "details": {"name": "Camp stool", "year": 1863, "description": "Two riveted frames cross under a strip of canvas, and fold flat to hang from a shoulder.", "features": [6, 13, 23, 34]}}, {"id": 3, "details": {"name": "Piano stool", "year": 1887, "description": "A cushion spins up and down on a threaded column, over a base that rolls.", "features": [8, 17, 20, 30]}}, {"id": 4, "details": {"name": "Shooting stick", "year": 1908, "description": "A walking stick whose handle opens to sit on. The catalog doesn't say what holds it together.", "features": [1, 14, 28, 33, 18]}}, {"id": 5, "details": {"name": "Cobbler's stool", "year": 1924, "description": "A low bench with a drawer for tacks, and a rail to brace a foot against.", "features": [3, 12, 20, 39, 37]}}, {"id": 6, "details": {"name": "Drafting stool", "year": 1971, "description": "A tall seat that rises at the pull of a lever, on casters that lock.", "features": [4, 16, 21, 31, 36, 37]}}, {"id": 7, "details": {"name": "Angler's stool", "year": 1994, "description": "A folding seat that drains, with a pocket for tackle and feet that grip wet rock.", "features": [7, 13, 19, 27, 40, 36]}}], "next_invention_id": 8}, "docket/rows": [{"id": {"exercise_id": "0664a12d7c19e0344992c9088c331ee2", "author_id": "m0664a12d7c322cb0c4dd47d629498398", "number": 1}, "title": "A stool", "author": "Student 0", "feature_count": 1, "is_anticipated": true, "standing": "allowed", "examiner": "Student 1", "is_against_chart": true, "is_on_appeal": false}, {"id": {"exercise_id": "0664a12d7c19e0344992c9088c331ee2", "author_id": "m0664a12d7c322cb0c4dd47d629498398", "number": 2}, "title": "A stool", "author": "Student 0", "feature_count": 2, "is_anticipated": false, "standing": "allowed", "examiner": "Student 1", "is_against_chart": false, "is_on_appeal": false}, {"id": {"exercise_id": "0664a12d7c19e0344992c9088c331ee2", "author_id": "m0664a12d7c322cb0c4dd47d629498398", "number": 3}, "title": "A stool", "author": "Student 0", "feature_count": 1, "is_anticipated": true, "standing": "rejected", "examiner": "Student 1", "is_against_chart": false, "is_on_appeal": false}, {"id": {"exercise_id": "0664a12d7c19e0344992c9088c331ee2", "author_id": "m0664a12d7c322cb0c4dd47d629498398", "number": 4}, "title": "A stool", "author": "Student 0", "feature_count": 2, "is_anticipated": false, "standing": "rejected", "examiner": "Student 1", "is_against_chart": true, "is_on_appeal": true}, {"id": {"exercise_id": "0664a12d7c19e0344992c9088c331ee2", "author_id": "m0664a12d7c322cb0c4dd47d629498398", "number": 5}, "title": "A stool", "author": "Student 0", "feature_count": 1, "is_anticipated": false, "standing": "rejected", "examiner": "Student 1", "is_against_chart": false, "is_on_appeal": false}, {"id": {"exercise_id": "0664a12d7c19e0344992c9088c331ee2", "author_id": "m0664a12d7c322cb0c4dd47d629498398", "number": 6}, "title": "A stool", "author": "Student 0", "feature_count": 2, "is_anticipated": false, "standing": "waiting", "examiner": "", "is_against_chart": false, "is_on_appeal": false}], "overview/of_exercise": {"waiting": 1, "allowed": 2, "rejected": 3, "has_filed": false, "to_look_at": [{"id": {"exercise_id": "0664a12d7c19e0344992c9088c331ee2", "author_id": "m0664a12d7c322cb0c4dd47d629498398", "number": 4}, "title": "A stool", "author": "Student 0", "feature_count": 2, "is_anticipated": false, "standing": "rejected", "examiner": "Student 1", "is_against_chart": true, "is_on_appeal": true}, {"id": {"exercise_id": "0664a12d7c19e0344992c9088c331ee2", "author_id": "m0664a12d7c322cb0c4dd47d629498398", "number": 1}, "title": "A stool", "author": "Student 0", "feature_count": 1, "is_anticipated": true, "standing": "allowed", "examiner": "Student 1", "is_against_chart": true, "is_on_appeal": false}]}, "progress/of_class": [{"student_id": "m0664a12d7c322cb0c4dd47d629498398", "name": "Student 0", "email": "s0@example.com", "allowed": 2, "rejected": 3, "waiting": 1, "amendments": 0, "rulings": 0, "rulings_against_chart": 0}, {"student_id": "m0664a12d7c5d4bc3355efa837a9d1e0c", "name": "Student 1", "email": "s1@example.com", "allowed": 0, "rejected": 0, "waiting": 0, "amendments": 0, "rulings": 5, "rulings_against_chart": 2}], "claim 1": [{"case": {"id": {"exercise_id": "0664a12d7c19e0344992c9088c331ee2", "author_id": "m0664a12d7c322cb0c4dd47d629498398", "number": 1}, "wordings": [{"title": "A stool", "features": [1]}], "chart": [{"invention": {"id": 1, "details": {"name": "Milking stool", "year": 1820, "description": "Three legs are pegged into a plank, which has a handle for carrying it from cow to cow.", "features": [3, 12, 24, 33]}}, "cells": [{"covered": 3}]}, {"invention": {"id": 2, "details": {"name": "Camp stool", "year": 1863, "description": "Two riveted frames cross under a strip of canvas, and fold flat to hang from a shoulder.", "features": [6, 13, 23, 34]}}, "cells": [{"covered": 6}]}, {"invention": {"id": 3, "details": {"name": "Piano stool", "year": 1887, "description": "A cushion spins up and down on a threaded column, over a base that rolls.", "features": [8, 17, 20, 30]}}, "cells": [{"covered": 8}]}, {"invention": {"id": 4, "details": {"name": "Shooting stick", "year": 1908, "description": "A walking stick whose handle opens to sit on. The catalog doesn't say what holds it together.", "features": [1, 14, 28, 33, 18]}}, "cells": [{"covered": 1}]}, {"invention": {"id": 5, "details": {"name": "Cobbler's stool", "year": 1924, "description": "A low bench with a drawer for tacks, and a rail to brace a foot against.", "features": [3, 12, 20, 39, 37]}}, "cells": [{"covered": 3}]}, {"invention": {"id": 6, "details": {"name": "Drafting stool", "year": 1971, "description": "A tall seat that rises at the pull of a lever, on casters that lock.", "features": [4, 16, 21, 31, 36, 37]}}, "cells": [{"covered": 4}]}, {"invention": {"id": 7, "details": {"name": "Angler's stool", "year": 1994, "description": "A folding seat that drains, with a pocket for tackle and feet that grip wet rock.", "features": [7, 13, 19, 27, 40, 36]}}, "cells": [{"covered": 7}]}], "term_names": [[1, "seat"], [3, "plank seat"], [6, "canvas sling"], [8, "padded seat"], [4, "molded seat"], [7, "mesh seat"]], "revision": 1}, "author": "Student 0", "shown": {"number": 1, "wording": {"title": "A stool", "features": [1]}, "chain": [1], "features": [1], "standing": "allowed", "is_anticipated": true}, "bases": [], "dependents": [{"number": 2, "wording": {"title": "A stool", "builds_on": 1, "features": [25]}, "chain": [1, 2], "features": [1, 25], "standing": "allowed", "is_anticipated": false}], "ruling": {"examiner": "Student 1", "address": {"listed": "s1@example.com"}, "decision": "allowed", "reasons": "Why.", "made": "2027-01-09T11:14:35.922Z", "is_supported": false, "appeal": "not_made"}, "is_mine": false, "may_amend": false, "may_rule": false, "may_appeal": false, "may_reopen": true}, {"entries": [{"id": "0664a12d7cae503cc0bcfb0d3d41a396", "about": {"exercise_id": "0664a12d7c19e0344992c9088c331ee2", "author_id": "m0664a12d7c322cb0c4dd47d629498398", "number": 1}, "author": "Student 0", "actor": "Student 1", "at": "2027-01-09T11:14:35.922Z", "event": {"ruled": ["Allowed", true, false]}, "remarks": "Why."}, {"id": "0664a12d7c8f10427aa73283a629e871", "about": {"exercise_id": "0664a12d7c19e0344992c9088c331ee2", "author_id": "m0664a12d7c322cb0c4dd47d629498398", "number": 1}, "author": "Student 0", "actor": "Student 0", "at": "2027-01-09T11:14:35.914Z", "event": {"filed": {"title": "A stool", "features": ["seat"]}}, "remarks": ""}], "older_count": 0}], "claim 2": [{"case": {"id": {"exercise_id": "0664a12d7c19e0344992c9088c331ee2", "author_id": "m0664a12d7c322cb0c4dd47d629498398", "number": 2}, "wordings": [{"title": "A stool", "features": [1]}, {"title": "A stool", "builds_on": 1, "features": [25]}], "chart": [{"invention": {"id": 1, "details": {"name": "Milking stool", "year": 1820, "description": "Three legs are pegged into a plank, which has a handle for carrying it from cow to cow.", "features": [3, 12, 24, 33]}}, "cells": [{"covered": 3}, "missing"]}, {"invention": {"id": 2, "details": {"name": "Camp stool", "year": 1863, "description": "Two riveted frames cross under a strip of canvas, and fold flat to hang from a shoulder.", "features": [6, 13, 23, 34]}}, "cells": [{"covered": 6}, "missing"]}, {"invention": {"id": 3, "details": {"name": "Piano stool", "year": 1887, "description": "A cushion spins up and down on a threaded column, over a base that rolls.", "features": [8, 17, 20, 30]}}, "cells": [{"covered": 8}, "missing"]}, {"invention": {"id": 4, "details": {"name": "Shooting stick", "year": 1908, "description": "A walking stick whose handle opens to sit on. The catalog doesn't say what holds it together.", "features": [1, 14, 28, 33, 18]}}, "cells": [{"covered": 1}, {"too_general": 18}]}, {"invention": {"id": 5, "details": {"name": "Cobbler's stool", "year": 1924, "description": "A low bench with a drawer for tacks, and a rail to brace a foot against.", "features": [3, 12, 20, 39, 37]}}, "cells": [{"covered": 3}, "missing"]}, {"invention": {"id": 6, "details": {"name": "Drafting stool", "year": 1971, "description": "A tall seat that rises at the pull of a lever, on casters that lock.", "features": [4, 16, 21, 31, 36, 37]}}, "cells": [{"covered": 4}, "missing"]}, {"invention": {"id": 7, "details": {"name": "Angler's stool", "year": 1994, "description": "A folding seat that drains, with a pocket for tackle and feet that grip wet rock.", "features": [7, 13, 19, 27, 40, 36]}}, "cells": [{"covered": 7}, "missing"]}], "term_names": [[1, "seat"], [25, "magnet"], [3, "plank seat"], [6, "canvas sling"], [8, "padded seat"], [18, "fastener"], [4, "molded seat"], [7, "mesh seat"]], "revision": 1}, "author": "Student 0", "shown": {"number": 2, "wording": {"title": "A stool", "builds_on": 1, "features": [25]}, "chain": [1, 2], "features": [1, 25], "standing": "allowed", "is_anticipated": false}, "bases": [{"number": 1, "wording": {"title": "A stool", "features": [1]}, "chain": [1], "features": [1], "standing": "allowed", "is_anticipated": true}], "dependents": [], "ruling": {"examiner": "Student 1", "address": {"listed": "s1@example.com"}, "decision": "allowed", "reasons": "Why.", "made": "2027-01-09T11:14:35.924Z", "is_supported": true, "appeal": "not_made"}, "is_mine": false, "may_amend": false, "may_rule": false, "may_appeal": false, "may_reopen": true}, {"entries": [{"id": "0664a12d7cb6207c43f51999f3f00067", "about": {"exercise_id": "0664a12d7c19e0344992c9088c331ee2", "author_id": "m0664a12d7c322cb0c4dd47d629498398", "number": 2}, "author": "Student 0", "actor": "Student 1", "at": "2027-01-09T11:14:35.924Z", "event": {"ruled": ["Allowed", true, true]}, "remarks": "Why."}, {"id": "0664a12d7c92f81f30ce034d0fc54897", "about": {"exercise_id": "0664a12d7c19e0344992c9088c331ee2", "author_id": "m0664a12d7c322cb0c4dd47d629498398", "number": 2}, "author": "Student 0", "actor": "Student 0", "at": "2027-01-09T11:14:35.915Z", "event": {"filed": {"title": "A stool", "builds_on": 1, "features": ["magnet"]}}, "remarks": ""}], "older_count": 0}], "claim 3": [{"case": {"id": {"exercise_id": "0664a12d7c19e0344992c9088c331ee2", "author_id": "m0664a12d7c322cb0c4dd47d629498398", "number": 3}, "wordings": [{"title": "A stool", "features": [1]}], "chart": [{"invention": {"id": 1, "details": {"name": "Milking stool", "year": 1820, "description": "Three legs are pegged into a plank, which has a handle for carrying it from cow to cow.", "features": [3, 12, 24, 33]}}, "cells": [{"covered": 3}]}, {"invention": {"id": 2, "details": {"name": "Camp stool", "year": 1863, "description": "Two riveted frames cross under a strip of canvas, and fold flat to hang from a shoulder.", "features": [6, 13, 23, 34]}}, "cells": [{"covered": 6}]}, {"invention": {"id": 3, "details": {"name": "Piano stool", "year": 1887, "description": "A cushion spins up and down on a threaded column, over a base that rolls.", "features": [8, 17, 20, 30]}}, "cells": [{"covered": 8}]}, {"invention": {"id": 4, "details": {"name": "Shooting stick", "year": 1908, "description": "A walking stick whose handle opens to sit on. The catalog doesn't say what holds it together.", "features": [1, 14, 28, 33, 18]}}, "cells": [{"covered": 1}]}, {"invention": {"id": 5, "details": {"name": "Cobbler's stool", "year": 1924, "description": "A low bench with a drawer for tacks, and a rail to brace a foot against.", "features": [3, 12, 20, 39, 37]}}, "cells": [{"covered": 3}]}, {"invention": {"id": 6, "details": {"name": "Drafting stool", "year": 1971, "description": "A tall seat that rises at the pull of a lever, on casters that lock.", "features": [4, 16, 21, 31, 36, 37]}}, "cells": [{"covered": 4}]}, {"invention": {"id": 7, "details": {"name": "Angler's stool", "year": 1994, "description": "A folding seat that drains, with a pocket for tackle and feet that grip wet rock.", "features": [7, 13, 19, 27, 40, 36]}}, "cells": [{"covered": 7}]}], "term_names": [[1, "seat"], [3, "plank seat"], [6, "canvas sling"], [8, "padded seat"], [4, "molded seat"], [7, "mesh seat"]], "revision": 1}, "author": "Student 0", "shown": {"number": 3, "wording": {"title": "A stool", "features": [1]}, "chain": [3], "features": [1], "standing": "rejected", "is_anticipated": true}, "bases": [], "dependents": [{"number": 4, "wording": {"title": "A stool", "builds_on": 3, "features": [9]}, "chain": [3, 4], "features": [1, 9], "standing": "rejected", "is_anticipated": false}], "ruling": {"examiner": "Student 1", "address": {"listed": "s1@example.com"}, "decision": {"anticipated": 1}, "reasons": "Why.", "made": "2027-01-09T11:14:35.926Z", "is_supported": true, "appeal": "not_made"}, "is_mine": false, "may_amend": false, "may_rule": false, "may_appeal": false, "may_reopen": true}, {"entries": [{"id": "0664a12d7cbdf094a470c5346078763b", "about": {"exercise_id": "0664a12d7c19e0344992c9088c331ee2", "author_id": "m0664a12d7c322cb0c4dd47d629498398", "number": 3}, "author": "Student 0", "actor": "Student 1", "at": "2027-01-09T11:14:35.926Z", "event": {"ruled": ["Rejected as anticipated by Milking stool", false, true]}, "remarks": "Why."}, {"id": "0664a12d7c9ac89f786fca17fb34ea14", "about": {"exercise_id": "0664a12d7c19e0344992c9088c331ee2", "author_id": "m0664a12d7c322cb0c4dd47d629498398", "number": 3}, "author": "Student 0", "actor": "Student 0", "at": "2027-01-09T11:14:35.917Z", "event": {"filed": {"title": "A stool", "features": ["seat"]}}, "remarks": ""}], "older_count": 0}], "claim 4": [{"case": {"id": {"exercise_id": "0664a12d7c19e0344992c9088c331ee2", "author_id": "m0664a12d7c322cb0c4dd47d629498398", "number": 4}, "wordings": [{"title": "A stool", "features": [1]}, {"title": "A stool", "builds_on": 3, "features": [9]}], "chart": [{"invention": {"id": 1, "details": {"name": "Milking stool", "year": 1820, "description": "Three legs are pegged into a plank, which has a handle for carrying it from cow to cow.", "features": [3, 12, 24, 33]}}, "cells": [{"covered": 3}, "missing"]}, {"invention": {"id": 2, "details": {"name": "Camp stool", "year": 1863, "description": "Two riveted frames cross under a strip of canvas, and fold flat to hang from a shoulder.", "features": [6, 13, 23, 34]}}, "cells": [{"covered": 6}, "missing"]}, {"invention": {"id": 3, "details": {"name": "Piano stool", "year": 1887, "description": "A cushion spins up and down on a threaded column, over a base that rolls.", "features": [8, 17, 20, 30]}}, "cells": [{"covered": 8}, {"too_general": 8}]}, {"invention": {"id": 4, "details": {"name": "Shooting stick", "year": 1908, "description": "A walking stick whose handle opens to sit on. The catalog doesn't say what holds it together.", "features": [1, 14, 28, 33, 18]}}, "cells": [{"covered": 1}, {"too_general": 1}]}, {"invention": {"id": 5, "details": {"name": "Cobbler's stool", "year": 1924, "description": "A low bench with a drawer for tacks, and a rail to brace a foot against.", "features": [3, 12, 20, 39, 37]}}, "cells": [{"covered": 3}, "missing"]}, {"invention": {"id": 6, "details": {"name": "Drafting stool", "year": 1971, "description": "A tall seat that rises at the pull of a lever, on casters that lock.", "features": [4, 16, 21, 31, 36, 37]}}, "cells": [{"covered": 4}, "missing"]}, {"invention": {"id": 7, "details": {"name": "Angler's stool", "year": 1994, "description": "A folding seat that drains, with a pocket for tackle and feet that grip wet rock.", "features": [7, 13, 19, 27, 40, 36]}}, "cells": [{"covered": 7}, "missing"]}], "term_names": [[1, "seat"], [9, "saddle"], [3, "plank seat"], [6, "canvas sling"], [8, "padded seat"], [4, "molded seat"], [7, "mesh seat"]], "revision": 1}, "author": "Student 0", "shown": {"number": 4, "wording": {"title": "A stool", "builds_on": 3, "features": [9]}, "chain": [3, 4], "features": [1, 9], "standing": "rejected", "is_anticipated": false}, "bases": [{"number": 3, "wording": {"title": "A stool", "features": [1]}, "chain": [3], "features": [1], "standing": "rejected", "is_anticipated": true}], "dependents": [], "ruling": {"examiner": "Student 1", "address": {"listed": "s1@example.com"}, "decision": {"obvious": [1, 2]}, "reasons": "Why.", "made": "2027-01-09T11:14:35.927Z", "is_supported": false, "appeal": {"pending": "No."}}, "is_mine": false, "may_amend": false, "may_rule": false, "may_appeal": false, "may_reopen": true}, {"entries": [{"id": "0664a12d7ccd9080a0353f0eaa77831a", "about": {"exercise_id": "0664a12d7c19e0344992c9088c331ee2", "author_id": "m0664a12d7c322cb0c4dd47d629498398", "number": 4}, "author": "Student 0", "actor": "Student 0", "at": "2027-01-09T11:14:35.930Z", "event": "appealed", "remarks": "No."}, {"id": "0664a12d7cc1d8e7474d2f76dca331a4", "about": {"exercise_id": "0664a12d7c19e0344992c9088c331ee2", "author_id": "m0664a12d7c322cb0c4dd47d629498398", "number": 4}, "author": "Student 0", "actor": "Student 1", "at": "2027-01-09T11:14:35.927Z", "event": {"ruled": ["Rejected as obvious from Milking stool and Camp stool", false, false]}, "remarks": "Why."}, {"id": "0664a12d7c9eb02290fe9b4c95eed06e", "about": {"exercise_id": "0664a12d7c19e0344992c9088c331ee2", "author_id": "m0664a12d7c322cb0c4dd47d629498398", "number": 4}, "author": "Student 0", "actor": "Student 0", "at": "2027-01-09T11:14:35.918Z", "event": {"filed": {"title": "A stool", "builds_on": 3, "features": ["saddle"]}}, "remarks": ""}], "older_count": 0}], "claim 5": [{"case": {"id": {"exercise_id": "0664a12d7c19e0344992c9088c331ee2", "author_id": "m0664a12d7c322cb0c4dd47d629498398", "number": 5}, "wordings": [{"title": "A stool", "features": [25]}], "chart": [{"invention": {"id": 1, "details": {"name": "Milking stool", "year": 1820, "description": "Three legs are pegged into a plank, which has a handle for carrying it from cow to cow.", "features": [3, 12, 24, 33]}}, "cells": ["missing"]}, {"invention": {"id": 2, "details": {"name": "Camp stool", "year": 1863, "description": "Two riveted frames cross under a strip of canvas, and fold flat to hang from a shoulder.", "features": [6, 13, 23, 34]}}, "cells": ["missing"]}, {"invention": {"id": 3, "details": {"name": "Piano stool", "year": 1887, "description": "A cushion spins up and down on a threaded column, over a base that rolls.", "features": [8, 17, 20, 30]}}, "cells": ["missing"]}, {"invention": {"id": 4, "details": {"name": "Shooting stick", "year": 1908, "description": "A walking stick whose handle opens to sit on. The catalog doesn't say what holds it together.", "features": [1, 14, 28, 33, 18]}}, "cells": [{"too_general": 18}]}, {"invention": {"id": 5, "details": {"name": "Cobbler's stool", "year": 1924, "description": "A low bench with a drawer for tacks, and a rail to brace a foot against.", "features": [3, 12, 20, 39, 37]}}, "cells": ["missing"]}, {"invention": {"id": 6, "details": {"name": "Drafting stool", "year": 1971, "description": "A tall seat that rises at the pull of a lever, on casters that lock.", "features": [4, 16, 21, 31, 36, 37]}}, "cells": ["missing"]}, {"invention": {"id": 7, "details": {"name": "Angler's stool", "year": 1994, "description": "A folding seat that drains, with a pocket for tackle and feet that grip wet rock.", "features": [7, 13, 19, 27, 40, 36]}}, "cells": ["missing"]}], "term_names": [[25, "magnet"], [18, "fastener"]], "revision": 1}, "author": "Student 0", "shown": {"number": 5, "wording": {"title": "A stool", "features": [25]}, "chain": [5], "features": [25], "standing": "rejected", "is_anticipated": false}, "bases": [], "dependents": [{"number": 6, "wording": {"title": "A stool", "builds_on": 5, "features": [1]}, "chain": [5, 6], "features": [25, 1], "standing": "waiting", "is_anticipated": false}], "ruling": {"examiner": "Student 1", "address": {"listed": "s1@example.com"}, "decision": "unclear", "reasons": "Why.", "made": "2027-01-09T11:14:35.928Z", "is_supported": true, "appeal": "not_made"}, "is_mine": false, "may_amend": false, "may_rule": false, "may_appeal": false, "may_reopen": true}, {"entries": [{"id": "0664a12d7cc5c0fa2402affc8024b51d", "about": {"exercise_id": "0664a12d7c19e0344992c9088c331ee2", "author_id": "m0664a12d7c322cb0c4dd47d629498398", "number": 5}, "author": "Student 0", "actor": "Student 1", "at": "2027-01-09T11:14:35.928Z", "event": {"ruled": ["Rejected as unclear", false, true]}, "remarks": "Why."}, {"id": "0664a12d7c9eb15499dc05e860fa8e74", "about": {"exercise_id": "0664a12d7c19e0344992c9088c331ee2", "author_id": "m0664a12d7c322cb0c4dd47d629498398", "number": 5}, "author": "Student 0", "actor": "Student 0", "at": "2027-01-09T11:14:35.918Z", "event": {"filed": {"title": "A stool", "features": ["magnet"]}}, "remarks": ""}], "older_count": 0}], "claim 6": [{"case": {"id": {"exercise_id": "0664a12d7c19e0344992c9088c331ee2", "author_id": "m0664a12d7c322cb0c4dd47d629498398", "number": 6}, "wordings": [{"title": "A stool", "features": [25]}, {"title": "A stool", "builds_on": 5, "features": [1]}], "chart": [{"invention": {"id": 1, "details": {"name": "Milking stool", "year": 1820, "description": "Three legs are pegged into a plank, which has a handle for carrying it from cow to cow.", "features": [3, 12, 24, 33]}}, "cells": ["missing", {"covered": 3}]}, {"invention": {"id": 2, "details": {"name": "Camp stool", "year": 1863, "description": "Two riveted frames cross under a strip of canvas, and fold flat to hang from a shoulder.", "features": [6, 13, 23, 34]}}, "cells": ["missing", {"covered": 6}]}, {"invention": {"id": 3, "details": {"name": "Piano stool", "year": 1887, "description": "A cushion spins up and down on a threaded column, over a base that rolls.", "features": [8, 17, 20, 30]}}, "cells": ["missing", {"covered": 8}]}, {"invention": {"id": 4, "details": {"name": "Shooting stick", "year": 1908, "description": "A walking stick whose handle opens to sit on. The catalog doesn't say what holds it together.", "features": [1, 14, 28, 33, 18]}}, "cells": [{"too_general": 18}, {"covered": 1}]}, {"invention": {"id": 5, "details": {"name": "Cobbler's stool", "year": 1924, "description": "A low bench with a drawer for tacks, and a rail to brace a foot against.", "features": [3, 12, 20, 39, 37]}}, "cells": ["missing", {"covered": 3}]}, {"invention": {"id": 6, "details": {"name": "Drafting stool", "year": 1971, "description": "A tall seat that rises at the pull of a lever, on casters that lock.", "features": [4, 16, 21, 31, 36, 37]}}, "cells": ["missing", {"covered": 4}]}, {"invention": {"id": 7, "details": {"name": "Angler's stool", "year": 1994, "description": "A folding seat that drains, with a pocket for tackle and feet that grip wet rock.", "features": [7, 13, 19, 27, 40, 36]}}, "cells": ["missing", {"covered": 7}]}], "term_names": [[25, "magnet"], [1, "seat"], [3, "plank seat"], [6, "canvas sling"], [8, "padded seat"], [18, "fastener"], [4, "molded seat"], [7, "mesh seat"]], "revision": 0}, "author": "Student 0", "shown": {"number": 6, "wording": {"title": "A stool", "builds_on": 5, "features": [1]}, "chain": [5, 6], "features": [25, 1], "standing": "waiting", "is_anticipated": false}, "bases": [{"number": 5, "wording": {"title": "A stool", "features": [25]}, "chain": [5], "features": [25], "standing": "rejected", "is_anticipated": false}], "dependents": [], "is_mine": false, "may_amend": false, "may_rule": false, "may_appeal": false, "may_reopen": false}, {"entries": [{"id": "0664a12d7ca298dba2adab3285b34683", "about": {"exercise_id": "0664a12d7c19e0344992c9088c331ee2", "author_id": "m0664a12d7c322cb0c4dd47d629498398", "number": 6}, "author": "Student 0", "actor": "Student 0", "at": "2027-01-09T11:14:35.919Z", "event": {"filed": {"title": "A stool", "builds_on": 5, "features": ["seat"]}}, "remarks": ""}], "older_count": 0}], "claim 7": [{"case": {"id": {"exercise_id": "0664a12d7c19e0344992c9088c331ee2", "author_id": "m0664a12d7c322cb0c4dd47d629498398", "number": 7}, "wordings": [{"title": "A stool", "features": [9]}], "chart": [{"invention": {"id": 1, "details": {"name": "Milking stool", "year": 1820, "description": "Three legs are pegged into a plank, which has a handle for carrying it from cow to cow.", "features": [3, 12, 24, 33]}}, "cells": ["missing"]}, {"invention": {"id": 2, "details": {"name": "Camp stool", "year": 1863, "description": "Two riveted frames cross under a strip of canvas, and fold flat to hang from a shoulder.", "features": [6, 13, 23, 34]}}, "cells": ["missing"]}, {"invention": {"id": 3, "details": {"name": "Piano stool", "year": 1887, "description": "A cushion spins up and down on a threaded column, over a base that rolls.", "features": [8, 17, 20, 30]}}, "cells": [{"too_general": 8}]}, {"invention": {"id": 4, "details": {"name": "Shooting stick", "year": 1908, "description": "A walking stick whose handle opens to sit on. The catalog doesn't say what holds it together.", "features": [1, 14, 28, 33, 18]}}, "cells": [{"too_general": 1}]}, {"invention": {"id": 5, "details": {"name": "Cobbler's stool", "year": 1924, "description": "A low bench with a drawer for tacks, and a rail to brace a foot against.", "features": [3, 12, 20, 39, 37]}}, "cells": ["missing"]}, {"invention": {"id": 6, "details": {"name": "Drafting stool", "year": 1971, "description": "A tall seat that rises at the pull of a lever, on casters that lock.", "features": [4, 16, 21, 31, 36, 37]}}, "cells": ["missing"]}, {"invention": {"id": 7, "details": {"name": "Angler's stool", "year": 1994, "description": "A folding seat that drains, with a pocket for tackle and feet that grip wet rock.", "features": [7, 13, 19, 27, 40, 36]}}, "cells": ["missing"]}], "term_names": [[9, "saddle"], [8, "padded seat"], [1, "seat"]], "revision": 1}, "author": "Student 0", "shown": {"number": 7, "wording": {"title": "A stool", "features": [9]}, "chain": [7], "features": [9], "standing": "withdrawn", "is_anticipated": false}, "bases": [], "dependents": [], "is_mine": false, "may_amend": false, "may_rule": false, "may_appeal": false, "may_reopen": false}, {"entries": [{"id": "0664a12d7ca6817d348d712ee0e8ae7c", "about": {"exercise_id": "0664a12d7c19e0344992c9088c331ee2", "author_id": "m0664a12d7c322cb0c4dd47d629498398", "number": 7}, "author": "Student 0", "actor": "Student 0", "at": "2027-01-09T11:14:35.920Z", "event": "withdrawn", "remarks": ""}, {"id": "0664a12d7ca68019f5d8b64b027c2d4c", "about": {"exercise_id": "0664a12d7c19e0344992c9088c331ee2", "author_id": "m0664a12d7c322cb0c4dd47d629498398", "number": 7}, "author": "Student 0", "actor": "Student 0", "at": "2027-01-09T11:14:35.920Z", "event": {"filed": {"title": "A stool", "features": ["saddle"]}}, "remarks": ""}], "older_count": 0}]}
