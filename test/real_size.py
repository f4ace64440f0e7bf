#!/usr/bin/env python3
"""Runs the built program on campaigns of real size, and checks its JSON independently."""
import json
import math
import os
import random
import subprocess
import unittest
from decimal import ROUND_HALF_UP, Decimal

NO_LOOK = ("--up-to", "0")  # skips the look for worthwhile budgets


def make_campaign(seed, channel_count, group_count, hurdle=None):
    rng = random.Random(seed)
    channels = []
    for i in range(channel_count):
        size = rng.randrange(10_000, 100_000)
        top = round(size * rng.uniform(1.5, 4))
        curve = rng.choice([
            {"type": "hill", "saturation": top, "half_spend": size, "steepness": rng.uniform(1, 5)},
            {"type": "logistic", "saturation": top, "midpoint": size, "width": size // 4},
            {"type": "points", "points": [[size // 2, top // 10], [size, top // 2], [2 * size, top]]},
        ])
        channels.append({
            "name": f"channel {i}",
            "curve": curve,
            "min_buy": rng.randrange(size),
            "max_spend": rng.randrange(size, 4 * size),
        })

    groups = []
    for g in range(group_count):
        members = [channel["name"] for channel in rng.sample(channels, channel_count // 4)]
        groups.append({"name": f"group {g}", "limit": 35_000 * len(members), "channels": members})

    campaign = {"budget": 30_000 * channel_count, "channels": channels, "groups": groups}
    return campaign if hurdle is None else campaign | {"hurdle": hurdle}


def response(curve, spend):
    if curve["type"] == "hill":
        n = curve["steepness"]
        return curve["saturation"] * spend**n / (curve["half_spend"] ** n + spend**n)

    if curve["type"] == "logistic":
        def share(x):
            return 1 / (1 + math.exp((curve["midpoint"] - x) / curve["width"]))
        return curve["saturation"] * (share(spend) - share(0)) / (1 - share(0))

    points = [[0, 0]] + curve["points"]
    for (x0, y0), (x1, y1) in zip(points, points[1:]):
        if spend <= x1:
            return y0 + (y1 - y0) * (spend - x0) / (x1 - x0)
    return points[-1][1]


def is_allowed(channel, spend):
    return spend == 0 or channel["min_buy"] <= spend <= channel["max_spend"]


def surplus(campaign, channel, spend):
    return response(channel["curve"], float(spend)) - campaign.get("hurdle", 0) * float(spend)


def check_unspent(campaign, spends, unspent, step):
    """No channel, funded or dropped, could do better with less, or with the money that's left.

    If the spends are rounded, the only move is to take one more step.
    """
    spare = {name: unspent for name in spends}
    for group in campaign["groups"]:
        room = group["limit"] - sum(spends[name] for name in group["channels"])
        for name in group["channels"]:
            spare[name] = min(spare[name], room)

    for channel in campaign["channels"]:
        spend = spends[channel["name"]]
        most = min(spend + spare[channel["name"]], channel["max_spend"])
        limit = surplus(campaign, channel, spend) + 2e-6
        others = [most * k / 16 for k in range(17)] + [spend - 1, spend + 1]
        for other in [spend + step] if step else others:
            if other <= most and is_allowed(channel, other):
                assert surplus(campaign, channel, other) < limit, channel


def check_strays(campaign, spends):
    """No channel's money would all earn more in another. Of thousands, only some are tried."""
    rooms = [(set(group["channels"]), group["limit"] - sum(spends[name] for name in group["channels"]))
             for group in campaign["groups"]]
    funded = [channel for channel in campaign["channels"] if spends[channel["name"]] > 0]
    for giver in sorted(funded, key=lambda channel: spends[channel["name"]])[:10]:
        amount = spends[giver["name"]]
        for taker in campaign["channels"]:
            spend = spends[taker["name"]]
            if taker is giver or not is_allowed(taker, spend + amount):
                continue
            gain = surplus(campaign, taker, spend + amount) - surplus(campaign, taker, spend)
            assert gain < surplus(campaign, giver, amount) + 5e-6 or any(
                taker["name"] in members and giver["name"] not in members and room < amount
                for members, room in rooms
            ), (giver, taker)


def check_hurdle(campaign, report):
    hurdle = report["hurdle"]
    assert hurdle == Decimal(str(campaign["hurdle"]))
    assert sum(row["surplus"] for row in report["channels"]) == report["surplus"]
    for channel, row in zip(campaign["channels"], report["channels"], strict=True):
        curve, spend = channel["curve"], row["spend"]
        assert row["surplus"] == row["return"] - hurdle * spend, row
        if spend == 0:
            assert row["average"] is None and row["marginal"] is None, row
            continue

        assert row["surplus"] > 0, row
        assert row["average"] == (row["return"] / spend).quantize(Decimal("0.0001"), ROUND_HALF_UP)
        slope = (response(curve, float(spend)) - response(curve, float(spend) - 0.001)) / 0.001
        assert abs(slope - float(row["marginal"])) < 0.000051, row


def check_spends_and_returns(campaign, report, spends):
    """The spends add up and keep to their limits, and the returns are theirs."""
    assert sum(spends.values()) + report["unspent"] == report["budget"] and report["unspent"] >= 0
    for channel, row in zip(campaign["channels"], report["channels"], strict=True):
        assert is_allowed(channel, row["spend"]), row
        assert abs(response(channel["curve"], float(row["spend"])) - float(row["return"])) < 2e-6, row
    for group, row in zip(campaign["groups"], report["groups"], strict=True):
        assert sum(spends[name] for name in group["channels"]) == row["spend"] <= group["limit"], row

    assert sum(row["return"] for row in report["channels"]) == report["return"]
    if "round" in report:
        assert all(spend % report["round"] == 0 for spend in spends.values())


def check_verdict(report, tolerance, exit_code):
    """The gap decides the verdict and the exit code, and only a rounded split may not be optimal."""
    assert report["optimal"] or "round" in report
    assert exit_code == (0 if report["optimal"] else 1)
    assert 0 <= report["bound"] - total_surplus(report) == report["gap"]
    assert report["optimal"] == (report["gap"] <= report["return"] * Decimal(tolerance) / 100)


def run_and_check_rules(campaign, *options, tolerance="0.01", timeout=None):
    """Returns the report and each channel's spend, once they pass the checks that every run must."""
    done = subprocess.run(
        [os.environ["PROGRAM"], "-", "--json", "--tolerance", tolerance, *options],
        input=json.dumps(campaign), stdout=subprocess.PIPE, text=True, timeout=timeout,
    )
    report = json.loads(done.stdout, parse_float=Decimal)
    spends = {row["name"]: row["spend"] for row in report["channels"]}

    check_spends_and_returns(campaign, report, spends)
    check_verdict(report, tolerance, done.returncode)
    check_unspent(campaign, spends, report["unspent"], report.get("round"))
    check_strays(campaign, spends)
    if "hurdle" in campaign:
        check_hurdle(campaign, report)
    return report, spends


def total_surplus(report):
    return report.get("surplus", report["return"])


def entering_channels(report):
    return [row for row in report["thresholds"] if row["outlook"] == "enters"]


def best_on_a_grid(campaign, step):
    """The best split in multiples of `step`, by dynamic programming. It ignores groups."""
    best = [0.0] * (campaign["budget"] // step + 1)
    for channel in campaign["channels"]:
        choices = [
            (k, surplus(campaign, channel, k * step))
            for k in range(len(best)) if is_allowed(channel, k * step)
        ]
        best = [
            max(best[total - k] + earned for k, earned in choices if k <= total)
            for total in range(len(best))
        ]
    return best[-1]


class Splits(unittest.TestCase):
    def test_no_split_on_a_grid_beats_the_bound(self):
        for seed in range(5):
            for hurdle in [None, 0.8 + seed / 4]:
                with self.subTest(seed=seed, hurdle=hurdle):
                    campaign = make_campaign(seed, 12, 0, hurdle)
                    report, _ = run_and_check_rules(campaign, *NO_LOOK)
                    assert best_on_a_grid(campaign, 500) <= float(report["bound"]) + 1e-4

    def test_large_campaigns_keep_the_rules(self):
        run_and_check_rules(make_campaign(6, 150, 8))
        run_and_check_rules(make_campaign(7, 5_000, 10), *NO_LOOK)

    def test_however_little_a_hurdle_leaves_funded_a_few_nodes_are_enough(self):
        for hurdle in [0, 1, 2, 2.3, 1_000_000]:
            with self.subTest(hurdle=hurdle):
                run_and_check_rules(make_campaign(6, 150, 8, hurdle))
                run_and_check_rules(make_campaign(7, 5_000, 10, hurdle), *NO_LOOK, "--max-nodes", "100")

    def test_money_that_fixed_prices_leave_over_could_buy_nothing_more(self):
        for seed in range(20):
            with self.subTest(seed=seed):
                campaign = make_campaign(seed, 50, 3)
                for channel in campaign["channels"]:
                    channel["max_spend"] = channel["min_buy"]
                campaign["budget"] //= 3

                # A loose tolerance leaves the most over.
                run_and_check_rules(campaign, *NO_LOOK, tolerance="5")

    def test_equally_good_channels_in_regions_media_and_products_need_no_search(self):
        channels = [
            {"name": f"channel {i}", "curve": {"type": "points", "points": [[1000, 2000]]},
             "min_buy": 0, "max_spend": 1000}
            for i in range(50 * 5 * 4)
        ]
        groups = [
            {"name": f"{kind} {k}", "limit": 500 * len(channels) // count,
             "channels": [channel["name"] for i, channel in enumerate(channels) if i // stride % count == k]}
            for kind, stride, count in [("region", 1, 50), ("medium", 50, 5), ("product", 250, 4)]
            for k in range(count)
        ]
        campaign = {"budget": 2_000_000, "channels": channels, "groups": groups}
        report, _ = run_and_check_rules(campaign, "--max-nodes", "1")
        assert report["bound"] == 1_000_000

    def test_identical_stores_take_seconds_with_or_without_the_look(self):
        curve = {"type": "hill", "saturation": 30_000, "half_spend": 10_000, "steepness": 1}
        for count, budget, options in [(5_000, 30_005_000, NO_LOOK), (300, 1_805_000, ())]:
            with self.subTest(count=count):
                channels = [{"name": f"store {i}", "curve": curve, "min_buy": 10_000, "max_spend": 10**12}
                            for i in range(count)]
                campaign = {"budget": budget, "channels": channels, "groups": []}

                # The limit leaves room for a slow machine.
                report, _ = run_and_check_rules(campaign, *options, timeout=40)
                assert all(row["outlook"] == "enters" and not row["rough"] for row in report["thresholds"])


class WorthwhileBudgets(unittest.TestCase):
    def test_a_run_at_each_funds_its_channel_and_one_just_below_does_not(self):
        for tolerance, hurdle in [("0.001", None), ("0.01", None), ("2", None), ("0.01", 0.9)]:
            with self.subTest(tolerance=tolerance, hurdle=hurdle):
                campaign = make_campaign(5, 50, 6, hurdle)
                report, _ = run_and_check_rules(campaign, tolerance=tolerance)
                entries = entering_channels(report)
                assert len(entries) >= 10
                for entry in entries:
                    assert not entry["rough"], entry
                    budget = entry["budget"]
                    lower = budget - Decimal(10) ** (budget.adjusted() - 3)
                    _, at = run_and_check_rules(
                        campaign, *NO_LOOK, "--budget", str(budget), tolerance=tolerance)
                    _, below = run_and_check_rules(
                        campaign, *NO_LOOK, "--budget", str(lower), tolerance=tolerance)
                    assert at[entry["channel"]] == entry["spend"] > 0 == below[entry["channel"]], entry

    def test_a_rounded_run_at_each_funds_its_channel(self):
        for hurdle in [None, 0.9]:
            with self.subTest(hurdle=hurdle):
                campaign = make_campaign(5, 50, 6, hurdle)
                report, _ = run_and_check_rules(campaign, "--round", "1000")
                entries = entering_channels(report)
                assert len(entries) >= 10
                for entry in entries:
                    _, at = run_and_check_rules(
                        campaign, *NO_LOOK, "--round", "1000", "--budget", str(entry["budget"]))
                    assert at[entry["channel"]] == entry["spend"] > 0, entry


class Rounding(unittest.TestCase):
    def test_no_split_in_the_same_multiples_is_better_by_more_than_the_tolerance(self):
        for seed in range(5):
            for hurdle in [None, 0.8 + seed / 4]:
                campaign = make_campaign(seed, 30, 0, hurdle)
                for amount in [2_000, 15_000, 40_000]:
                    with self.subTest(seed=seed, hurdle=hurdle, amount=amount):
                        report, _ = run_and_check_rules(campaign, *NO_LOOK, "--round", str(amount))
                        missed = best_on_a_grid(campaign, amount) - float(total_surplus(report))
                        assert "gave_up" not in report and missed <= float(report["return"]) / 10_000

    def test_the_bound_is_that_of_the_unrounded_split(self):
        for hurdle in [None, 0.9]:
            with self.subTest(hurdle=hurdle):
                campaign = make_campaign(7, 5_000, 10, hurdle)
                unrounded, _ = run_and_check_rules(campaign, *NO_LOOK)
                for amount in ["0.01", "2.5", "1000", "1000000000000"]:
                    with self.subTest(amount=amount):
                        report, _ = run_and_check_rules(campaign, *NO_LOOK, "--round", amount)
                        assert report["round"] == Decimal(amount)
                        assert report["bound"] == unrounded["bound"]

    def test_the_billions_of_steps_that_a_dropped_fixed_price_frees_are_handed_out(self):
        campaign = make_campaign(7, 5_000, 10)
        for channel in campaign["channels"]:
            channel["min_buy"] = 0
        price = campaign["budget"] - 1  # This isn't a multiple of the amount.
        campaign["channels"].append({"name": "fixed", "min_buy": price, "max_spend": price,
                                     "curve": {"type": "points", "points": [[price, 9 * price]]}})
        report, spends = run_and_check_rules(campaign, *NO_LOOK, "--round", "0.03")
        assert spends["fixed"] == 0 == report["unspent"]


if __name__ == "__main__":
    unittest.main()
