From e66cef2becd97a0b5fa0ecbc6741bfb5f02d27b8 Mon Sep 17 00:00:00 2001
From: Ada <ada@example.org>
Date: Fri, 8 Jan 2027 13:34:00 +0000
Subject: [PATCH 1/2] One

---
 a.c | 2 +-
 1 file changed, 1 insertion(+), 1 deletion(-)

diff --git a/a.c b/a.c
index e8823e1..a86ab4f 100644
--- a/a.c
+++ b/a.c
@@ -2,7 +2,7 @@
 2
 3
 4
-5
+five
 6
 7
 8
-- 
2.39.5


From 8d8c8811898c95ea4e0e548a6053ca45ceffc650 Mon Sep 17 00:00:00 2001
From: Ada <ada@example.org>
Date: Fri, 8 Jan 2027 13:34:00 +0000
Subject: [PATCH 2/2] Two

This mends what Bob reported in:

Subject: [PATCH 1/2] Speed up the parser
---
 a.c | 2 +-
 1 file changed, 1 insertion(+), 1 deletion(-)

diff --git a/a.c b/a.c
index a86ab4f..64c9105 100644
--- a/a.c
+++ b/a.c
@@ -3,7 +3,7 @@
 3
 4
 five
-6
+six
 7
 8
 9
-- 
2.39.5

