From c5747912689b8307ca1a60d2e5e3f4f0141c6667 Mon Sep 17 00:00:00 2001
From: Noor Haddad <noor@example.org>
Date: Fri, 8 Jan 2027 08:11:55 +0000
Subject: [PATCH 1/2] Sail twice a day

---
 isles.txt  |   3 ++-
 logo.png   | Bin 2 -> 2 bytes
 old.py     |   1 -
 run        |   0
 schema.sql |   6 +++---
 5 files changed, 5 insertions(+), 5 deletions(-)
 delete mode 100644 old.py
 mode change 100644 => 100755 run

diff --git a/isles.txt b/isles.txt
index 9968e22..be2b915 100644
--- a/isles.txt
+++ b/isles.txt
@@ -1,2 +1,3 @@
 Mull
-Coll
\ No newline at end of file
+Coll
+Tiree
diff --git a/logo.png b/logo.png
index bdc955b..8835708 100644
Binary files a/logo.png and b/logo.png differ
diff --git a/old.py b/old.py
deleted file mode 100644
index 7cde822..0000000
--- a/old.py
+++ /dev/null
@@ -1 +0,0 @@
-fare = 42
diff --git a/run b/run
old mode 100644
new mode 100755
diff --git a/schema.sql b/schema.sql
index 4b63939..934faa9 100644
--- a/schema.sql
+++ b/schema.sql
@@ -1,6 +1,6 @@
 create table sailing (
 
--- one row a day
-  day date,
+-- one row a sailing
+  departs timestamp,
   seats int
 );
@@ -12,3 +12,3 @@ e
 f
 create index by_day
-  on sailing (day);
+  on sailing (departs);
-- 
2.39.5


From 890f8ac9dcfce9e6d70320d5b25801d0911a938f Mon Sep 17 00:00:00 2001
From: Noor Haddad <noor@example.org>
Date: Fri, 8 Jan 2027 08:11:55 +0000
Subject: [PATCH 2/2] Require seats

---
 fares.py               | 1 +
 schema.sql             | 2 +-
 tides.txt => waves.txt | 2 +-
 3 files changed, 3 insertions(+), 2 deletions(-)
 create mode 100644 fares.py
 rename tides.txt => waves.txt (79%)

diff --git a/fares.py b/fares.py
new file mode 100644
index 0000000..f964701
--- /dev/null
+++ b/fares.py
@@ -0,0 +1 @@
+fare = 45
diff --git a/schema.sql b/schema.sql
index 934faa9..417feeb 100644
--- a/schema.sql
+++ b/schema.sql
@@ -3,5 +3,5 @@ create table sailing (
 -- one row a sailing
   departs timestamp,
-  seats int
+  seats int not null
 );
 a
diff --git a/tides.txt b/waves.txt
similarity index 79%
rename from tides.txt
rename to waves.txt
index b2f931a..82773b0 100644
--- a/tides.txt
+++ b/waves.txt
@@ -2,4 +2,4 @@ one
 two
 three
-four
+4
 five
-- 
2.39.5

