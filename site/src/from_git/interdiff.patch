From 9b262b090e3cae6e90fe6f16bc2c88bff47b243e Mon Sep 17 00:00:00 2001
From: Ada <ada@example.org>
Date: Fri, 8 Jan 2027 13:37:37 +0000
Subject: [PATCH v2 0/2] *** SUBJECT HERE ***

*** BLURB HERE ***

Ada (2):
  One
  Two

 a.c | 4 ++--
 b.c | 2 +-
 2 files changed, 3 insertions(+), 3 deletions(-)

Interdiff against v1:
diff --git a/a.c b/a.c
index a86ab4f..2dea7a2 100644
--- a/a.c
+++ b/a.c
@@ -22,7 +22,7 @@ five
 22
 23
 24
-25
+twenty-five
 26
 27
 28
diff --git a/b.c b/b.c
index 01e79c3..d8eb098 100644
--- a/b.c
+++ b/b.c
@@ -1,3 +1,3 @@
 1
-2
+two
 3
-- 
2.39.5

From c36fc277f907f44765fb003d81a512b68be635de Mon Sep 17 00:00:00 2001
From: Ada <ada@example.org>
Date: Fri, 8 Jan 2027 13:37:37 +0000
Subject: [PATCH v2 1/2] One

---
 a.c | 4 ++--
 1 file changed, 2 insertions(+), 2 deletions(-)

diff --git a/a.c b/a.c
index e8823e1..2dea7a2 100644
--- a/a.c
+++ b/a.c
@@ -2,7 +2,7 @@
 2
 3
 4
-5
+five
 6
 7
 8
@@ -22,7 +22,7 @@
 22
 23
 24
-25
+twenty-five
 26
 27
 28
-- 
2.39.5


From 9b262b090e3cae6e90fe6f16bc2c88bff47b243e Mon Sep 17 00:00:00 2001
From: Ada <ada@example.org>
Date: Fri, 8 Jan 2027 13:37:37 +0000
Subject: [PATCH v2 2/2] Two

---
 b.c | 2 +-
 1 file changed, 1 insertion(+), 1 deletion(-)

diff --git a/b.c b/b.c
index 01e79c3..d8eb098 100644
--- a/b.c
+++ b/b.c
@@ -1,3 +1,3 @@
 1
-2
+two
 3
-- 
2.39.5

