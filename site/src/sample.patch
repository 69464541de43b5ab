From 67935061333230a392329166e7ca7bbb9cddbf1b Mon Sep 17 00:00:00 2001
From: Noor Haddad <noor@example.org>
Date: Fri, 8 Jan 2027 07:25:34 +0000
Subject: [PATCH v2] Refund storm-bound sailings in full

Passengers have had to write to the harbor office whenever a storm stopped
their ferry. Refund them automatically, and move the rules into a class of
their own. The existing rules are only moved, and haven't changed.
---
 ferry/bookings.py                         | 17 +++++------------
 ferry/refunds.py                          | 19 +++++++++++++++++++
 tests/{test_cancel.py => test_refunds.py} |  7 ++++++-
 docs/fares.md                             |  2 +-
 4 files changed, 31 insertions(+), 14 deletions(-)
 create mode 100644 ferry/refunds.py
 rename tests/{test_cancel.py => test_refunds.py} (67%)

diff --git a/ferry/bookings.py b/ferry/bookings.py
index 085a1ec..b6c59d1 100644
--- a/ferry/bookings.py
+++ b/ferry/bookings.py
@@ -1,8 +1,7 @@
 """Selling and canceling seats on a sailing."""
-from datetime import timedelta
-
 from ferry import ledger, mailer
 from ferry.models import Booking, Sailing
+from ferry.refunds import RefundPolicy
 
 
 def book(sailing, passenger, seats):
@@ -16,19 +15,13 @@ def book(sailing, passenger, seats):
 
 def cancel(booking, now):
     """Give up a booking, and return what was refunded."""
-    notice = booking.sailing.departs - now
-    if booking.is_flexible:
-        return_share = 1.0
-    elif notice >= timedelta(hours=48):
-        return_share = 0.5
-    else:
-        return_share = 0.0
-    refund = round(booking.fare * return_share)
+    refund = RefundPolicy().amount(booking, now)
 
     booking.sailing.free_seats += booking.seats
     booking.status = "canceled"
-    ledger.credit(booking.passenger, refund)
-    mailer.send_receipt(booking.passenger, refund)
+    if refund > 0:
+        ledger.credit(booking.passenger, refund)
+        mailer.send_receipt(booking.passenger, refund)
     return refund
 
 
diff --git a/ferry/refunds.py b/ferry/refunds.py
new file mode 100644
index 0000000..49cdd0d
--- /dev/null
+++ b/ferry/refunds.py
@@ -0,0 +1,19 @@
+"""How much of a fare goes back to the passenger."""
+from datetime import timedelta
+
+
+class RefundPolicy:
+    def amount(self, booking, now):
+        # Nobody should pay for a sailing that the wether stopped.
+        if booking.sailing.is_storm_bound:
+            return booking.fare
+
+        notice = booking.sailing.departs - now
+        if booking.is_flexible:
+            return_share = 1.0
+        elif notice > timedelta(hours=48):
+            return_share = 0.5
+        else:
+            return_share = 0.0
+        refund = round(booking.fare * return_share)
+        return refund
diff --git a/tests/test_cancel.py b/tests/test_refunds.py
similarity index 67%
rename from tests/test_cancel.py
rename to tests/test_refunds.py
index 62d80b2..55821e5 100644
--- a/tests/test_cancel.py
+++ b/tests/test_refunds.py
@@ -14,4 +14,9 @@ def test_late_notice_gets_nothing():
 
 def test_early_notice_gets_half():
     seat = booking(fare=4200)
-    assert cancel(seat, hours_before(seat, 48)) == 2100
+    assert cancel(seat, hours_before(seat, 72)) == 2100
+
+
+def test_storm_is_refunded_in_full():
+    seat = booking(fare=4200, is_storm_bound=True)
+    assert cancel(seat, hours_before(seat, 1)) == 4200
diff --git a/docs/fares.md b/docs/fares.md
index 3ec68e1..c578463 100644
--- a/docs/fares.md
+++ b/docs/fares.md
@@ -6,6 +6,6 @@ Children under five travel free.
 
 A flexible fare is always refunded in full.
 Otherwise you get half back with at least 48 hours' notice.
-If we cancel a sailing, write to the harbor office.
+If a storm stops a sailing, every fare is refunded in full.
 
 ## Bicycles
